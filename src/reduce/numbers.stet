// Arithmetic and conversions. A field keeps its name when it's converted or scaled by a constant.
part of reduce

// The value's number, if that's the same in every run.
fn Tracer.number(self, value: Value) -> Int? {
  match plain(value) {
    :integer(number) | :derived(number) => number
    :version => @version
    :slot(_) | :input(_) if @state.holders.source == plain(value) => @version
    else => @number(try @state.known.get(try source_of(value)))
  }
}

fn Tracer.operate(edit self, operator: Operator, left: Value, right: Value, type: Type) -> Value {
  if is_bitwise(operator) and @operate_on_bits(operator, left, right, type) is some(bits) {
    return @value_with(bits, type, slot_in(left) else slot_in(right))
  }

  if operator is :shift_left | :shift_right | :mask | :clear { @note_tangle(left) }
  if operator is :mask { @note_tangle(right) }

  if @number(left) is some(a) and @number(right) is some(b) {
    return if arithmetic(operator, a, b) is some(number) { as_type(number, type) } else { :unknown }
  }

  @note_use(left)
  @note_use(right)
  if operator is not :plus | :minus | :times | :divided or type.kind is :string { return :unknown }
  if operator is :times and is_constant(right) and @is_zero_on_empty_record(left) { return left }
  if is_constant(right) { return @scaled_by(operator, left, right, type) }
  if is_constant(left) { return @scaled_by(operator, right, left, type) }
  :unknown
}

fn is_constant(value: Value) -> Bool { plain(value) is :integer(_) | :derived(_) | :literal(_, _) }

fn arithmetic(operator: Operator, a: Int, b: Int) -> Int? {
  match operator {
    :plus => a.checked_add(b)
    :minus => a.checked_sub(b)
    :times => a.checked_mul(b)
    :divided => a.checked_div(b)
    else => none
  }
}

// A number that Go would wrap is unknown.
fn as_type(number: Int, type: Type) -> Value {
  :integer(bits, is_signed) = type.kind else return :unknown
  span = i128(1) << bits
  is_in_range = if is_signed { -span <= 2 * i128(number) < span } else { 0 <= i128(number) < span }
  if is_in_range { :integer(number) } else { :unknown }
}

fn scaled(given: Value) -> Value {
  value = plain(given)
  match value {
    :input(_) => :scaled(value, [])
    :scaled(_, _) => value
    else => if slot_in(given) is some(slot) { :scaled(:slot(slot), []) } else { :unknown }
  }
}

fn Tracer.convert(edit self, take value: Value, from: Type, to: Type) -> Value {
  match (from.kind, to.kind) {
    (:integer(from_bits, _), :integer(bits, is_signed)) => {
      if value is :integer(number) | :derived(number) { return as_type(number, to) }
      match plain(value) {
        :version => if as_type(@version, to) is :unknown { return :unknown }
        :slot(slot) if @bits_read(slot, from_bits) > bits => @state.reading.narrowed.add(slot)
        :input(path) if from_bits > bits =>
          @state.writing.cut_to[path] = min(bits, @state.writing.cut_to.get(path) else bits)
        :round(_) if from_bits > bits => return :unknown
        else => {}
      }

      before = @bits_of(value, from) else return value
      @value_with(before.fitted(bits, is_signed), to, slot_in(value))
    }
    (:integer(_, _) | :float | :imported, :integer(_, _) | :float) => if @is_zero_on_empty_record(
      value
    ) {
      :zero
    } else {
      scaled(value)
    }
    (:string, :byte_slice) | (:byte_slice, :string) => @copied(value)
    (:byte_slice, :array(length)) if length_of(value) == :fixed(length) => @items_to_copy(value)
    else => if from.kind == to.kind or value is :nil or to.kind is :error | :interface {
      value
    } else {
      :unknown
    }
  }
}

// A field without a fixed width may fill the type that holds it.
fn Tracer.bits_read(self, slot: Slot, type_bits: Size) -> Size {
  if @state.steps[slot.step].shape is :field(Field { width: :bits(width), .. }) {
    width
  } else {
    type_bits
  }
}

// Returns none if the writer narrowed the count to fewer bits than the reader will find in its
// field.
fn Tracer.unless_cut_short(self, take count: Amount) -> Amount? {
  is_cut_short = count is :input(path)
    and @state.writing.cut_to.get(path) is some(bits)
    and @state.writing.written.get(path) is some(room)
    and bits < room
  if is_cut_short { none } else { count }
}
