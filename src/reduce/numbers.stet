// Arithmetic and conversions. A field keeps its name when it's converted or scaled by a constant.
part of reduce

// The value's number, if that's the same in every run.
fn Tracer.number(self, value: Value) -> Int? {
  match value {
    :integer(number) => number
    :version => @version
    :slot(_) | :input(_) if @state.version_source == value => @version
    else => @number(try @state.known.get(try source_of(value)))
  }
}

fn Tracer.operate(edit self, operator: Operator, left: Value, right: Value, type: Type) -> Value {
  if @number(left) is some(a) and @number(right) is some(b) {
    return if arithmetic(operator, a, b) is some(number) { as_type(number, type) } else { :unknown }
  }

  @note_use(left)
  @note_use(right)
  if operator is not :plus | :minus | :times | :divided or type.kind is :string { return :unknown }
  if right is :integer(_) | :literal(_, _) { return scaled(left) }
  if left is :integer(_) | :literal(_, _) { return scaled(right) }
  :unknown
}

fn arithmetic(operator: Operator, a: Int, b: Int) -> Int? {
  match operator {
    :plus => a.checked_add(b)
    :minus => a.checked_sub(b)
    :times => a.checked_mul(b)
    :divided => a.checked_div(b)
    else => none
  }
}

// A number that Go would wrap is unknown.
fn as_type(number: Int, type: Type) -> Value {
  :integer(bits, is_signed) = type.kind else return :unknown
  span = i128(1) << bits
  is_in_range = if is_signed { -span <= 2 * i128(number) < span } else { 0 <= i128(number) < span }
  if is_in_range { :integer(number) } else { :unknown }
}

fn scaled(take value: Value) -> Value {
  match value {
    :input(_) | :slot(_) => :scaled(value)
    :scaled(_) => value
    else => :unknown
  }
}

fn Tracer.convert(edit self, take value: Value, from: Type, to: Type) -> Value {
  match (from.kind, to.kind) {
    (:integer(_, _), :integer(bits, _)) => match value {
      :integer(number) => as_type(number, to)
      :version => if as_type(@version, to) is :unknown { :unknown } else { value }
      :slot(slot) if @is_wider(slot, bits) => {
        @state.narrowed.add(slot)
        value
      }
      else => value
    }
    (:integer(_, _) | :float | :imported, :integer(_, _) | :float) => scaled(value)
    (:string, :byte_slice) | (:byte_slice, :string) => @copied(value)
    (:byte_slice, :array(length)) if length_of(value) == :fixed(length) => @contents(value)
    else => if from.kind == to.kind or value is :nil or to.kind is :error | :interface {
      value
    } else {
      :unknown
    }
  }
}

fn Tracer.is_wider(self, slot: Size, bits: Size) -> Bool {
  @state.steps[slot].shape is :field(Field { width: :bits(width), .. }) and width > bits
}
