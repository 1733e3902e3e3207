// Reduces a Go function to its layout in one version, by tracing it with symbolic values.
//
// Whatever the trace can't follow becomes an unknown step, which never matches anything. The trace
// then carries on as well as it can, so that later differences are shown too.
part traces
part state
part top
part statements
part expressions
part numbers
part bitwise
part floats
part calls
part ignored
part transfers
part packing
part unpacking
part unused
part overwrites
part versions
part independence
part conditions
part comparisons
part branches
part errors
part flags
part slices
part bounds
part loops
part groups
part streams
part unread

import ../bits { Bits, Run, has_gaps }
import ../catalog { Catalog, Helper }
import ../compare
import ../go_source {
  Expression, FieldName, Function, Kind, Loop, Member, Operator, Statement, Type, Variable,
}
import ../helper_table { Side }
import ../layout {
  Boundary, Cast, Content, Count, Encodings, Field, Meaning, Shape, Site, Step, Width, version_name,
}
import ../memory {
  Address, Amount, Fact, Identity, Key, Memory, Origin, Place, Room, Slot, Value, exactly, plain,
  slot_in,
}
import ../padding
import ../spread { Calls }
import ../word { Part, Word }

type Tracer {
  catalog: read Catalog,
  side: Side,
  version: Int,
  is_record_empty: Bool,
  record: Record? = none,
  may_use_unread: Bool = false,  // even in a branch or a round that was then undone
  state: State,                  // is put back when a branch or a round is tried again

  // The conditions that were given up on. Trying them again would double the time for each one
  // that's nested.
  undecided: Map<Size, Undecided> = Map(),
}

// Returns the writer's layout and the reader's.
pub fn layouts_of(
  catalog: Catalog,
  writer: Function,
  reader: Function,
  version: Int,
) -> (List<Step>, List<Step>) {
  encoder = Subject { catalog, function: writer, side: :write, version }
  decoder = Subject { catalog, function: reader, side: :read, version }
  var put = encoder.best_trace(), got = decoder.best_trace()
  doubt_shifted(edit put, got.reading.altered)
  doubt_altered(put, edit got)
  if is_version_misplaced(put, got) {
    put.name_version_by_place()
    got.name_version_by_place()
  }

  (divided, expected) = padding.layouts(put.calls(), got.calls())
  written = compare.for_reader(divided, expected)
  for slot in checked_versions(written, expected) {
    if decoder.trace_with_checked_version(got, slot) is some(refusing) {
      return padding.layouts(put.calls(), refusing.calls())
    }
  }

  (written, expected)
}

fn Tracer.frame(self) -> edit Frame { @state.frames[@state.frames.size - 1] }

fn Tracer.allocate(edit self, take value: Value) -> Address { @state.memory.allocate(value) }

fn Tracer.emit(edit self, take shape: Shape, site: Site) -> Size {
  @state.steps.push(Step { shape, site })
  @state.steps.size - 1
}

fn Tracer.give_up(edit self, site: Site, reason: Str) { _ = @emit(:unknown(reason), site) }

fn Tracer.give_up_on_value(edit self, site: Site, reason: Str) -> Value {
  @give_up(site, reason)
  :unknown
}
