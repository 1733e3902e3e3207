// Reduces a Go function to its layout in one version, by tracing it with symbolic values.
//
// Whatever the trace can't follow becomes an unknown step, which never matches anything. The trace
// then carries on as well as it can, so that later differences are shown too.
part traces
part state
part statements
part expressions
part numbers
part bitwise
part floats
part calls
part ignored
part transfers
part packing
part unpacking
part unused
part overwrites
part versions
part independence
part conditions
part comparisons
part branches
part flags
part slices
part bounds
part loops
part groups
part streams
part unread

import ../bits { Bits, Run, has_gaps }
import ../catalog { Catalog, Helper }
import ../compare
import ../go_source {
  Expression, FieldName, Function, Kind, Loop, Member, Operator, Statement, Type, Variable,
}
import ../helper_table { Side }
import ../layout {
  Boundary, Cast, Content, Count, Encodings, Field, Shape, Site, Step, Width, version_name,
}
import ../memory {
  Address, Amount, Fact, Identity, Key, Memory, Origin, Place, Room, Slot, Value, exactly, plain,
  slot_in,
}
import ../padding
import ../spread { Calls }
import ../word { Part, Word }

type Tracer {
  catalog: read Catalog,
  side: Side,
  version: Int,
  is_record_empty: Bool,
  record: Record? = none,
  may_use_unread: Bool = false,  // even in a branch or a round that was then undone
  state: State,                  // is put back when a branch or a round is tried again

  // The conditions that were given up on. Trying them again would double the time for each one
  // that's nested.
  undecided: Map<Size, Undecided> = Map(),
}

// A record that the function returns has no value until then.
type Record { type: Type, value: Value? }

// Returns the writer's layout and the reader's.
pub fn layouts_of(
  catalog: Catalog,
  writer: Function,
  reader: Function,
  version: Int,
) -> (List<Step>, List<Step>) {
  encoder = Subject { catalog, function: writer, side: :write, version }
  decoder = Subject { catalog, function: reader, side: :read, version }
  var put = encoder.best_trace(), got = decoder.best_trace()
  doubt_shifted(edit put, got.reading.altered)
  doubt_altered(put, edit got)
  if is_version_misplaced(put, got) {
    put.name_version_by_place()
    got.name_version_by_place()
  }

  (divided, expected) = padding.layouts(put.calls(), got.calls())
  written = compare.for_reader(divided, expected)
  for slot in checked_versions(written, expected) {
    if decoder.trace_with_checked_version(got, slot) is some(refusing) {
      return padding.layouts(put.calls(), refusing.calls())
    }
  }

  (written, expected)
}

// Where a function has its record. Results count on from the parameters.
fn Tracer.record_position(self, function: Function) -> Size? {
  var found = List<Size>()
  for at, variable in function.parameters + function.results {
    is_result = at >= function.parameters.size
    can_be_record = match variable.type.kind {
      :pointer(_) => @side is :read or not is_result
      :struct | :slice | :byte_slice | :array(_) => is_result == (@side is :read)
      else => false
    }

    if can_be_record and not @is_stream(variable) { found.push(at) }
  }

  if found.size == 2 and function.has_receiver and found[0] == 0 { return found[1] }
  if found.size == 1 { found[0] } else { none }
}

fn Tracer.run_top(edit self, function: Function) {
  record_at = @record_position(function)
    else return @give_up(function.site, "can't tell which parameter or result is the record")

  var arguments = List<Value>()
  for at, parameter in function.parameters {
    arguments.push(@argument_for(parameter, at == record_at))
  }

  record_type = copy (function.parameters + function.results)[record_at].type
  @record = Record { type: record_type, value: arguments.get(record_at) }
  has_own_stream = @state.stream is none
  if has_own_stream
      and @side is :read
      and function.parameters.find_where(each => each.type.kind is :byte_slice) is some(at) {
    arguments[at] = :raw_bytes(0)
  }

  var rejection: Site? = none
  results = @run_function(function, arguments, function.site) catch Panic(stop) {
    rejection = stop.site
    on_success(function)
  }

  if ends_in_bool(function) and results.last() == :boolean(false) { rejection = function.site }
  if ends_in_error(function) {
    match results[results.size - 1] {
      :nil => {}
      :error(id) => @state.checks[id].outcome = :passed
      :failure(_) => rejection = function.site
      else => @give_up(function.site, may_not_succeed)
    }
  }

  // A function that always fails in this version has no layout. If part of it wasn't understood,
  // though, it may not always fail.
  if rejection is some(site) and not @state.has_given_up() {
    @state.steps = [Step { shape: :refusal, site }]
    return
  }

  if has_own_stream { @demand_own_stream(results, function.site) }
  if @side is :read {
    places = @places_kept((arguments + results)[record_at], root_path(record_type))
    @demand_checked(0)
    @note_lost_bits()
    @mark_unused()
    @name_slots(places)
  } else {
    @demand_checked(0)
    @add_constants(0)
    @name_version()
  }
}

fn Tracer.argument_for(edit self, parameter: Variable, is_record: Bool) -> Value {
  if @holds_version(parameter.name) { return :version }
  if is_record {
    return if @side is :write {
      :input(root_path(parameter.type))
    } else {
      :pointer(@allocate(@unread_value()))
    }
  }

  if @is_stream(parameter) and @state.stream is none {
    address = @allocate(:independent(:parameter))
    @state.stream = address.cell
    return :pointer(address)
  }

  :independent(:parameter)
}

// A struct's fields are names enough.
fn root_path(record: Type) -> Text {
  if record.kind is :struct | :pointer(:struct) { "" } else { "record" }
}

fn Tracer.frame(self) -> edit Frame { @state.frames[@state.frames.size - 1] }

fn Tracer.allocate(edit self, take value: Value) -> Address { @state.memory.allocate(value) }

fn Tracer.emit(edit self, take shape: Shape, site: Site) -> Size {
  @state.steps.push(Step { shape, site })
  @state.steps.size - 1
}

fn Tracer.give_up(edit self, site: Site, reason: Str) { _ = @emit(:unknown(reason), site) }

fn Tracer.give_up_on_value(edit self, site: Site, reason: Str) -> Value {
  @give_up(site, reason)
  :unknown
}
