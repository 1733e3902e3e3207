// Runs a pair's own function: what it's given, whether it rejects every record, and what it leaves.
part of reduce

// A record that the function returns has no value until then.
type Record { type: Type, value: Value? }

// `rejection` is where the function rejected the record, if it did.
type Ending { results: List<Value>, rejection: Site? }

fn Tracer.run_top(edit self, function: Function) {
  record_at = @record_position(function)
    else return @give_up(function.site, "can't tell which parameter or result is the record")
  record_type = copy (function.parameters + function.results)[record_at].type
  arguments = @arguments_for(function, record_at)
  @record = Record { type: record_type, value: arguments.get(record_at) }
  has_own_stream = @state.stream is none

  Ending { results, rejection } = take @run_to_end(function, arguments)

  // A function that always fails in this version has no layout. If part of it wasn't understood,
  // though, it may not always fail.
  if rejection is some(site) and not @state.has_given_up() {
    @state.steps = [Step { shape: :refusal, site }]
    return
  }

  if has_own_stream { @demand_own_stream(results, function.site) }
  match @side {
    :write => @finish_writer()
    :read => @finish_reader((arguments + results)[record_at], record_type)
  }
}

// Where a function has its record. Results count on from the parameters.
fn Tracer.record_position(self, function: Function) -> Size? {
  var found = List<Size>()
  for at, variable in function.parameters + function.results {
    is_result = at >= function.parameters.size
    can_be_record = match variable.type.kind {
      :pointer(_) => @side is :read or not is_result
      :struct | :slice | :byte_slice | :array(_) => is_result == (@side is :read)
      else => false
    }

    if can_be_record and not @is_stream(variable) { found.push(at) }
  }

  if found.size == 2 and function.has_receiver and found[0] == 0 { return found[1] }
  if found.size == 1 { found[0] } else { none }
}

fn Tracer.arguments_for(edit self, function: Function, record_at: Size) -> List<Value> {
  var arguments = List<Value>()
  for at, parameter in function.parameters {
    arguments.push(@argument_for(parameter, at == record_at))
  }

  // A reader that isn't given a stream makes its own from bytes.
  if @state.stream is none
      and @side is :read
      and function.parameters.find_where(each => each.type.kind is :byte_slice) is some(at) {
    arguments[at] = :raw_bytes(0)
  }

  arguments
}

fn Tracer.argument_for(edit self, parameter: Variable, is_record: Bool) -> Value {
  if @holds_version(parameter.name) { return :version }
  if is_record {
    return if @side is :write {
      :input(root_path(parameter.type))
    } else {
      :pointer(@allocate(@unread_value()))
    }
  }

  if @is_stream(parameter) and @state.stream is none {
    address = @allocate(:independent(:parameter))
    @state.stream = address.cell
    return :pointer(address)
  }

  :independent(:parameter)
}

// A struct's fields are names enough.
fn root_path(record: Type) -> Text {
  if record.kind is :struct | :pointer(:struct) { "" } else { "record" }
}

// It rejects the record by a panic, by an error or by false.
fn Tracer.run_to_end(edit self, function: Function, arguments: [Value]) -> Ending {
  results = @run_function(function, arguments, function.site) catch Panic(stop) {
    return Ending { results: on_success(function), rejection: stop.site }
  }

  var rejection: Site? = none
  if ends_in_bool(function) and results.last() == :boolean(false) { rejection = function.site }
  if ends_in_error(function) {
    match results[results.size - 1] {
      :nil => {}
      :error(id) => @state.checks[id].outcome = :passed
      :failure(_) => rejection = function.site
      else => @give_up(function.site, may_not_succeed)
    }
  }

  Ending { results, rejection }
}

fn Tracer.finish_writer(edit self) {
  @demand_checked(0)
  @add_constants(0)
  @name_version()
}

fn Tracer.finish_reader(edit self, record: Value, type: Type) {
  places = @places_kept(record, root_path(type))
  @demand_checked(0)
  @note_lost_bits()
  @mark_unused()
  @name_slots(places)
}
