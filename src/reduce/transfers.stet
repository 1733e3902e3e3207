// Turns each call of a helper into a field, and notes what's done with a reader's.
part of reduce

const not_kept = "can't tell where the value that's read ends up"
const not_a_field = "can't tell which part of the record is written"

fn Tracer.transfer(
  edit self,
  function: Function,
  helper: Helper,
  arguments: [Value],
  site: Site,
) -> List<Value> {
  var results = on_success(function)
  if helper.side != @side {
    @give_up(site, "{function.name} is a helper for the other direction")
  } else if not @accept_stream(arguments[0]) {
    @give_up(site, "can't tell that {function.name} is given the record's stream")
  } else if @width_of(helper, arguments) is some(width) {
    if width == :bits(0) {
      if helper.payload is :result { results[0] = typed(:zero, function.results[0].type) }
      if helper.payload is :destination(at) and arguments[at] is :pointer(_) {
        @store(arguments[at], :zero, site)
      }

      return results
    }

    content: Content = if helper.payload is :padding { :filler } else { :unknown(not_kept) }
    step = @emit(:field(Field { width, order: helper.order, meaning: Meaning { content } }), site)
    slot = Slot { step }
    if helper.payload is :destination(at)
        and function.parameters[at].type.kind is :pointer(:integer(_, _))
        and arguments[at] is :pointer(Address { keys: [], .. }) {
      @state.reading.in_variables.add(step)
    }

    if width is not :up_to(_) { @note_field() }
    @note_float_helper(step, catalog.payload_kind(function, helper.payload))
    match helper.payload {
      :argument(at) => @write(step, arguments[at], function.parameters[at].type)
      :result => results[0] = @as_read(slot, function.results[0].type, @bytes_of(helper, arguments))
      :destination(at) => @store(
        if arguments[at] is :slice(array, _, _) { array } else { arguments[at] },
        :slot(slot),
        site,
      )
      :padding => {}
    }
  } else {
    @give_up(site, "can't tell how many bits {function.name} uses")
  }

  results
}

// How many bits of a number get into a field, through a parameter of this type.
fn room_in(width: Width, type: Type) -> Size {
  passed = if type.kind is :integer(bits, _) { bits } else { 64 }
  if width is :bits(bits) { min(bits, passed) } else { passed }
}

fn Tracer.width_of(edit self, helper: Helper, arguments: [Value]) -> Width? {
  match helper.extent {
    :bits(bits) => :bits(bits)
    :bits_in_argument(at) => :bits(try Size.of(try @number(arguments[at])))
    :delimited(encoding) => :delimited(encoding)
    :boundary(bits) => :up_to(bits)
    :boundary_in_argument(at, unit) => {
      units = try Size.of(try @number(arguments[at]))
      :up_to(try Boundary.of(units * unit))
    }
    :bytes_in_argument(_) | :whole_slice => match take @count_next_step(
      try @bytes_of(helper, arguments)
    ) {
      :fixed(bytes) => :bits(try Size.of(8 * bytes))
      count => :bytes(count)
    }
  }
}

// How many bytes a helper uses, if that's how its width is given.
fn Tracer.bytes_of(self, helper: Helper, arguments: [Value]) -> Amount? {
  match (helper.extent, helper.payload) {
    (:bytes_in_argument(at), _) => @amount_of(arguments[at])
    (:whole_slice, :argument(at) | :destination(at)) =>
      @unless_cut_short(try length_of(arguments[at]))
    else => none
  }
}

// The count of the step that's about to be emitted. A reader's gets its names at the end.
fn Tracer.count_next_step(edit self, amount: Amount) -> Count {
  if @fixed(amount) is some(number) { return :fixed(number) }
  match amount {
    :fixed(number) => :fixed(number)
    :input(name) => if @state.writing.written.has(name) { :field([name]) } else { :unwritten(name) }
    :slot(slot) => {
      @note_bits(slot)
      @state.reading.counted_by[@state.steps.size] = slot
      :field([])
    }
  }
}

fn Tracer.as_read(edit self, slot: Slot, type: Type, bytes: Amount?) -> Value {
  if type.kind is :string | :byte_slice and bytes is not none {
    @new_slice(:slot(slot), bytes)
  } else {
    :slot(slot)
  }
}

fn Tracer.content_written(self, value: Value, width: Width) -> Content {
  if @number(value) is some(number) and width is :bits(bits) and not fits(number, bits) {
    return too_large(number, bits)
  }

  match value {
    :zero => :filler
    :parts(parts, :zero) if parts.is_empty() => :filler
    :version => @version_content()
    :input(path) | :scaled(:input(path), _) | :flag(:input(path), _) => :value([path], none)
    else => if constant_text(value) is some(text) {
      :value([], text)
    } else {
      :unknown(not_a_field)
    }
  }
}

fn too_large(number: i128, bits: Size) -> Content {
  :unknown("{number} doesn't fit in {bits} bits")
}

// Whether the number fits as either a signed or an unsigned one.
fn fits(number: i128, bits: Size) -> Bool {
  bits >= 64 or (-(i128(1) << bits) <= 2 * number and number < i128(1) << bits)
}

fn constant_text(value: Value) -> Text? {
  match value {
    :integer(number) | :derived(number) => layout.spelled(number)
    :boolean(truth) => "{truth}"
    :literal(text, _) => text
    else => none
  }
}

fn State.field(self, step: Size) -> edit Field {
  :field(field) = edit @steps[step].shape else panic("a slot is a field")
  field
}

fn Tracer.set_content(edit self, step: Size, take content: Content) {
  @state.field(step).meaning.content = content
}

fn Tracer.note_use(edit self, value: Value) {
  @look_into(value)
  if value is :parts(_, _) { @note_lost(value) }
  if @side is :read and @contents(value) is :blank | :parts(_, _) { @may_use_unread = true }
  @note_possible_use(value)
}

// As when an array is sliced, which may only be to fill it again.
fn Tracer.note_possible_use(edit self, value: Value) {
  if value is :blank { @may_use_unread = true }
  slot = @state.memory.slot_behind(value) else return
  @note_bits(slot)
  if @state.field(slot.step).meaning.content is :filler {
    @set_content(slot.step, :unknown(not_kept))
  }
}

fn Tracer.note_bits(edit self, slot: Slot) {
  @state.uses.used.get_or_insert(slot.step, 0) |= slot.mask
}

fn State.used_bits(self, step: Size) -> u64 { @uses.used.get(step) else 0 }

// This only matters if the slot doesn't end up in the record after all.
fn Tracer.discard(edit self, value: Value) {
  if plain(@contents(value)) is :slot(slot) and not @state.uses.used.has(slot.step) {
    @set_content(slot.step, :filler)
  }
}

// Gives each field that was written unscaled, from step `first` on, the constant that it's held to.
fn Tracer.add_constants(edit self, first: Size) {
  var known = copy @state.known
  known.retain((source, _) => source is :input(path) and @state.writing.written.has(path))
  for at in first..@state.steps.size {
    @state.edit_contents(at, content => {
      :value([path], none) = content else return none
      Content.value([path], constant_text(try known.get(:input(path))))
    })
  }
}
