// Arrays, slices and strings, and the built-in functions that work on them.
part of reduce

const without_helper = "this uses the stream's bytes without a helper"

fn Tracer.amount_of(self, value: Value) -> Amount? {
  if value is :slot(at) and @state.reading.narrowed.has(at) { return none }

  // A mask that leaves all that was written leaves the count that the reader finds.
  if value is :bits(Bits { ones: 0, runs: [run], is_packed: true, .. })
      and run is Run { source: :input(path), shift: 0, signs: 0, .. }
      and run.low() == 0 {
    return if run.end() >= try @state.writing.written.get(path) { :input(path) } else { none }
  }

  @unless_cut_short(source_of(value) else :fixed(try Size.of(try @number(value))))
}

fn value_of(amount: Amount) -> Value {
  match amount {
    :fixed(number) => :integer(number)
    :input(name) => :input(name)
    :slot(at) => :slot(at)
  }
}

// The amount, if it's the same in every run.
fn Tracer.fixed(self, amount: Amount) -> Size? { Size.of(try @number(value_of(amount))) }

fn length_of(list: Value) -> Amount? {
  match list {
    :nil | :typed_nil => :fixed(0)
    :literal(_, size) => :fixed(try size)
    :slice(_, length, _) => length
    :input(path) => :input("len({path})")
    else => none
  }
}

// A pointer to the array that's behind a slice.
fn Tracer.array_behind(edit self, list: Value, site: Site) -> Value {
  @note_possible_use(list)
  match list {
    :slice(array, _, _) => array
    :input(_) | :independent(_) | :typed_nil => list
    :literal(_, _) => :independent(:elsewhere)
    :raw_bytes(_) => @give_up_on_value(site, without_helper)
    else => :unknown
  }
}

// All of a slice's items as one value.
fn Tracer.contents(self, list: Value) -> Value {
  match list {
    :slice(:pointer(address), _, _) => @state.memory.load(address)
    :slice(array, _, _) => array
    else => list
  }
}

fn Tracer.new_slice(edit self, take contents: Value, length: Amount?) -> Value {
  :slice(:pointer(@allocate(contents)), length, exactly(length))
}

fn Tracer.copied(edit self, take list: Value) -> Value {
  :slice(:pointer(_), length, _) = list else return list
  @new_slice(@items_to_copy(list), length)
}

// Evaluates an array as a slice of all of it, and anything else as it is.
fn Tracer.evaluate_list(edit self, position: Size) -> Value {
  :array(length) = @type_of(position).kind else return @evaluate(position)
  array = @place(position)
  if array is :pointer(address) and @state.stream == address.cell {
    return :raw_bytes(@state.steps.size)
  }

  :slice(array, :fixed(length), exactly(:fixed(length)))
}

fn Tracer.item_place(edit self, of: Size, at: Size, site: Site) -> Value {
  list = @evaluate_list(of)
  array = @array_behind(list, site)
  @look_into(list)
  index = @evaluate(at)
  length = length_of(list)
  has_limit = list is :slice(_, _, _)
    or (list is not :typed_nil and length is some(amount) and @fixed(amount) is not none)
  if has_limit and @may_overrun(index, length) { @doubt_unless_rejected(site, too_short) }

  if @number(index) is some(number) {
    return @or_independent(memory.inside(array, :item(number)), [array, index])
  }

  if index is :round(key) { return memory.inside(array, key) }
  @note_use(index)
  if index is :independent(:counter) {
    return @or_independent(:unknown, [@as_operand(list), index])
  }

  @or_independent(:unknown, [index])
}

fn Tracer.prefix(edit self, of: Size, end: Size?, site: Site) -> Value {
  list = @evaluate_list(of)
  array = @array_behind(list, site)
  some(position) = end else return if list is :raw_bytes(_) { :unknown } else { list }
  limit = @evaluate(position)
  length = @amount_of(limit)
  if length is not none and length == length_of(list) { return list }
  if length == :fixed(0) and list is :typed_nil | :blank { return :nil }

  room = if list is :slice(_, _, capacity) and @type_of(of).kind is not :string {
    capacity
  } else {
    exactly(length_of(list))
  }

  if list is :slice(_, _, _) | :literal(_, _) | :input(_) | :typed_nil
      and @may_end_past(limit, length_of(list))
      and @may_end_past(limit, room.least) {
    @doubt_unless_rejected(site, too_short)
  }

  // Cutting a slice that's already filled in would drop fields that were read.
  @look_into(list)
  contents = @contents(list)
  if is_unfilled(contents) or contents is :input(_) { return :slice(array, length, room) }
  @or_independent(:unknown, [@as_operand(list), limit])
}

fn is_unfilled(value: Value) -> Bool { value is :blank or is_zero(value) }

fn is_zero(value: Value) -> Bool {
  value is :zero or (value is :parts(parts, :zero) and parts.is_empty())
}

fn Tracer.build_items(edit self, positions: [Size], type: Type) -> Value {
  var parts = Map<Key, Value>()
  for at, item in @evaluate_each(positions) { parts[:item(at)] = item }
  array = Value.parts(parts, :zero)
  if type.kind is :array(_) { array } else { @new_slice(array, :fixed(positions.size)) }
}

fn Tracer.call_builtin(edit self, name: Str, arguments: [Value], expression: Expression) -> Value {
  site = expression.site
  match (name, arguments) {
    ("panic", _) => fail Panic { site }
    ("len", [list]) if length_of(list) is some(length) => value_of(length)
    ("len", [:earlier(_) | :appended(_, _)]) if @state.round.is_fixed => :independent(:counter)
    ("cap", [:slice(_, _, Room { least: :fixed(_), .. })]) => may_be_independent
    ("make", [_, ..]) if expression.type.kind is :slice | :byte_slice =>
      @make_slice(arguments, site)
    ("append", [list, ..]) => @append(list, arguments[1..], site)
    ("append...", [start, list]) if is_empty(start) => @append_all(start, list, site)
    ("copy", [target, source]) => @copy_into(target, source, site)
    ("make" | "len" | "cap" | "min" | "max", _) => {
      for argument in arguments { @note_use(argument) }
      :unknown
    }
    else => @give_up_on_value(site, "can't interpret this use of {name}")
  }
}

// The reader's record is taken to start out empty.
fn is_empty(list: Value) -> Bool { list is :blank or length_of(list) == :fixed(0) }

const may_be_shared = "can't tell what this append changes"

// `start` is empty, but it may have room, and then the items are put in its array.
fn Tracer.append_all(edit self, start: Value, list: Value, site: Site) -> Value {
  if start is :slice(array, _, _) {
    if not is_unfilled(@contents(start)) { return @give_up_on_value(site, may_be_shared) }
    @store(array, :outgrown, site)
  }

  @copied(list)
}

fn Tracer.append(edit self, list: Value, items: [Value], site: Site) -> Value {
  if list is :earlier(address) and items is [item] { return :appended(address, item) }
  if list is :raw_bytes(_) { return @give_up_on_value(site, without_helper) }
  start = if list is :typed_nil | :blank { @new_slice(:zero, :fixed(0)) } else { list }
  :slice(:pointer(old_array), some(:fixed(length)), _) =
    start else return @give_up_on_value(site, may_be_shared)

  // The items that are there may move, so older pointers to them can't be followed any more.
  array = if length == 0 { old_array } else { @allocate(@state.memory.load(old_array)) }
  if length > 0 { @store(:pointer(old_array), :outgrown, site) }
  for at, item in items {
    address = Address { ..array, keys: array.keys + [Key.item(length + at)] }

    // Whether a shared array is overwritten depends on its capacity, which isn't traced.
    if @state.memory.load(address) is not :zero | :blank {
      return @give_up_on_value(site, may_be_shared)
    }

    @store(:pointer(address), item, site)
  }

  longer = Size.of(length + items.size).map(size => Amount.fixed(size))
  :slice(:pointer(array), longer, Room { least: longer else :fixed(length) })
}

fn Tracer.copy_into(edit self, target: Value, source: Value, site: Site) -> Value {
  if length_of(target) is none or length_of(target) != length_of(source) {
    return @give_up_on_value(site, "can't tell that this copies the whole slice")
  }

  @store(@array_behind(target, site), @items_to_copy(source), site)
  :unknown
}
