// Which object is the stream. It's a parameter, or else one that the function makes for itself: a
// writer then returns its bytes, and a reader is given them.
part of reduce

fn Tracer.is_stream(self, variable: Variable) -> Bool {
  catalog.is_reference(variable.type.kind) and @catalog.stream_types.has(variable.type.name)
}

// The first object that a helper is given becomes the stream, if it's at the record's start.
fn Tracer.accept_stream(edit self, value: Value) -> Bool {
  :pointer(Address { cell, keys: [] }) = value else return false
  if @state.stream is none and @is_at_start(@state.memory.load(Address { cell })) {
    @state.stream = cell
  }

  @state.stream == cell
}

fn Tracer.is_at_start(self, stream: Value) -> Bool {
  parts: List<Value> = if stream is :parts(fields, :zero) { fields.values() } else { [stream] }
  buffers = if @side is :read { 1 } else { 0 }
  parts.count(part => part is :raw_bytes(_)) == buffers
    and parts.all(
      part => plain(part) is :raw_bytes(_) | :integer(0) | :derived(0) | :boolean(false) | :version
        or is_unfilled(part)
        or is_empty(part)
    )
}

// For a function that has no stream parameter.
fn Tracer.demand_own_stream(edit self, results: [Value], site: Site) {
  if @state.has_given_up() { return }
  if @state.stream is none { return @give_up(site, "no helper is used") }
  if @side is :write and not results.has(:raw_bytes(@state.steps.size)) {
    @give_up(site, "can't tell that the result is all that was written, and no more")
  }
}

// The trace follows a run in which no helper fails, so the stream holds no error.
fn Tracer.load_from_stream(edit self, address: Address, expression: Expression) -> Value {
  if address.keys.is_empty() and expression.type.kind is not :byte_slice {
    return @give_up_on_value(expression.site, "this copies the stream")
  }

  match expression.type.kind {
    :error => :nil
    :byte_slice | :slice | :string | :array(_) => :raw_bytes(@state.steps.size)
    else => @or_independent(:unknown, [@state.memory.load(Address { cell: address.cell })])
  }
}
