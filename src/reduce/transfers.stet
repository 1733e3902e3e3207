// Turns each call of a helper into a field, and finds out what the reader's fields hold.
part of reduce

const not_kept = "can't tell where the value that's read ends up"

fn Tracer.transfer(
  edit self,
  function: Function,
  helper: Helper,
  arguments: [Value],
  site: Site,
) -> List<Value> {
  var results = on_success(function)
  if helper.side != @side {
    @give_up(site, "{function.name} is a helper for the other direction")
  } else if not @is_the_stream(arguments[0]) {
    @give_up(site, "can't tell that {function.name} is given the record's stream")
  } else if @width_of(helper, arguments) is some(width) {
    content: Content = match helper.payload {
      :argument(at) => @content_written(arguments[at], width)
      :result | :destination(_) => :unknown(not_kept)
      :padding => :filler
    }

    slot = @emit(:field(Field { width, order: helper.order, content }), site)
    if helper.payload is :result { results[0] = :slot(slot) }
    if helper.payload is :destination(at) { @store(arguments[at], :slot(slot), site) }
  } else {
    @give_up(site, "can't tell how many bits {function.name} uses")
  }

  results
}

fn Tracer.is_the_stream(self, value: Value) -> Bool {
  value is :pointer(address) and address.keys.is_empty() and @state.stream == address.cell
}

fn Tracer.width_of(self, helper: Helper, arguments: [Value]) -> Width? {
  match helper.extent {
    :bits(bits) => :bits(bits)
    :bits_in_argument(at) => :bits(try Size.of(try @number(arguments[at])))
    :delimited(encoding) => :delimited(encoding)
    else => none
  }
}

fn Tracer.content_written(self, value: Value, width: Width) -> Content {
  if @number(value) is some(number) and width is :bits(bits) and not fits(number, bits) {
    return :unknown("{number} doesn't fit in {bits} bits")
  }

  match value {
    :version => @version_content()
    :input(path) | :scaled(:input(path)) => :value([path], none)
    else => if constant_text(value) is some(text) {
      :value([], text)
    } else {
      :unknown("can't tell which part of the record is written")
    }
  }
}

// Whether the number fits as either a signed or an unsigned one.
fn fits(number: Int, bits: Size) -> Bool {
  bits >= 64 or (-(i128(1) << bits) <= 2 * i128(number) and i128(number) < i128(1) << bits)
}

fn constant_text(value: Value) -> Text? {
  match value {
    :integer(number) => if number > 255 { "0x{number.to_radix(16, 1)}" } else { "{number}" }
    :boolean(truth) => "{truth}"
    :literal(text, _) => text
    else => none
  }
}

fn Tracer.set_content(edit self, slot: Size, take content: Content) {
  :field(field) = edit @state.steps[slot].shape else panic("a slot is a field")
  field.content = content
}

fn Tracer.note_use(edit self, value: Value) {
  if value is :slot(slot) { @state.used.add(slot) }
}

// The next two only matter if the slot doesn't end up in the record after all.

fn Tracer.discard(edit self, value: Value) {
  if value is :slot(slot) and not @state.used.has(slot) { @set_content(slot, :filler) }
}

fn Tracer.note_overwrite(edit self, address: Address, value: Value) {
  if value is :slot(later) | :scaled(:slot(later))
      and @state.memory.load(address) is :slot(earlier) | :scaled(:slot(earlier))
      and earlier != later {
    @set_content(earlier, :overwritten)
  }
}

// Names each field that was read after the places that hold it in the finished record.
fn Tracer.name_slots(edit self, record: Value, root: Str) {
  var names = Map<Size, List<Text>>()
  for (slot, path) in @state.memory.slots_in(record, root) {
    names.get_or_insert(slot, []).push_unique(path)
  }

  for source, _ in @state.known {
    if source is :slot(slot) and not names.has(slot) { names[slot] = [] }
  }

  for slot, places in names {
    constant = if @state.known.get(:slot(slot)) is some(value) {
      constant_text(value)
    } else {
      none
    }

    @set_content(slot, :value(places, constant))
  }
}
