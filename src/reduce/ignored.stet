// Calls that the table ignores. They're taken to succeed, but one whose error is returned untested
// may be there just to make that error.
part of reduce

fn Tracer.call_ignored(
  edit self,
  at: Size,
  function: Function,
  positions: [Size],
  arguments: [Value],
) -> List<Value> {
  var results = on_success(function)
  for argument in arguments {
    @look_into(argument)
    if results.has(:unknown) { @note_lost(argument) }
  }

  is_trusted = @is_trusted(positions, arguments, function.parameters)
  for edit each in results {
    each = if each is :nil {
      @ignored_error(at, is_trusted)
    } else {
      @ignored_result(arguments, is_trusted)
    }
  }

  results
}

fn Tracer.ignored_error(edit self, call: Size, is_trusted: Bool) -> Value {
  if is_trusted { return :nil }
  @state.uses.untested.add(call)
  :untested(call)
}

fn Tracer.ignored_result(self, arguments: [Value], is_trusted: Bool) -> Value {
  if is_trusted { return @or_independent(:unknown, arguments) }
  @or_independent(:unknown, arguments.map(each => @as_operand(each)))
}

// Whether the call is given the stream itself, the record itself or a nil error.
fn Tracer.is_trusted(self, positions: [Size], arguments: [Value], parameters: [Variable]) -> Bool {
  for at, value in arguments {
    type = @type_of(positions[at])
    is_error = type.kind is :error
      or (parameters.get(at) is some(parameter) and parameter.type.kind is :error)
    is_stream = value is :pointer(Address { cell, keys: [] }) and @state.stream == cell
    if is_stream or @is_record(value, type) or (is_error and @resolved(value) is :nil) {
      return true
    }
  }

  false
}

// A pointer to it counts, and so does a copy.
fn Tracer.is_record(self, value: Value, type: Type) -> Bool {
  some(record) = @record else return false
  has_its_type =
    type.name == record.type.name and pointed_to(type.kind) == pointed_to(record.type.kind)
  some(given) = record.value else return has_its_type
  value == given
    or (has_its_type and given is :pointer(address) and value == @state.memory.load(address))
}

fn pointed_to(kind: Kind) -> Kind {
  if kind is :pointer(target) { target } else { kind }
}

fn Tracer.is_ignored_import(self, position: Size) -> Bool {
  @catalog.package.expressions[position].form is :imported_call(name, _, _)
    and @catalog.ignored.has(name)
}

// What's at the address, given which errors have been tested.
fn State.load(self, address: Address) -> Value {
  value = @memory.load(address)
  if value is :untested(call) and not @uses.untested.has(call) { :nil } else { value }
}

fn if_it_succeeds(take value: Value) -> Value {
  if value is :untested(_) { :nil } else { value }
}
