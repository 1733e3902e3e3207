// Joins the table to the package, and checks that each helper's signature fits its entry.
import ./go_source { Function, Kind, Package }
import ./helper_table { Extent, Side, Table, TableError }
import ./layout { Order }

// Where a helper's value is. Positions here count from 0, which is the stream.
pub type Payload = argument(at: Size) | result | destination(at: Size) | padding

// An argument in `extent` is a position too.
pub data Helper { side: Side, extent: Extent, order: Order, payload: Payload }

pub data Catalog {
  package: Package,
  positions: Map<Text, Size>,  // of each function in the package
  helpers: Map<Text, Helper> = Map(),
  ignored: Set<Text> = Set(),
  stream_types: Set<Text> = Set(),
  version_holders: Set<Text>,
}

pub fn Catalog.new(take package: Package, declared: Table) -> Catalog {
  var positions = Map<Text, Size>()
  for at, function in package.functions { positions[function.name] = at }

  var catalog = Catalog {
    package,
    positions,
    version_holders: Set.of(declared.version_holders.keys()),
  }

  for name, entry in declared.entries {
    match entry.role {
      :ignored => catalog.ignored.add(name)  // It may be an imported function.
      :transfer(side, extent, order) => {
        function = catalog.function(name) else fail no_such_function(name, entry.line)
        helper = bind(function, side, extent, order) catch misfit {
          fail TableError { line: entry.line, message: "{name} {misfit.message}" }
        }

        stream_type = copy function.parameters[0].type.name
        catalog.helpers[name] = helper
        catalog.stream_types.add(stream_type)
      }
    }
  }

  for pair in declared.pairs {
    for name in [pair.writer, pair.reader] {
      if not catalog.positions.has(name) { fail no_such_function(name, pair.line) }
    }
  }

  for name, line in declared.version_holders {
    if not catalog.package.variables.has(name) {
      fail TableError { line, message: "the package has no variable, parameter or field {name}" }
    }
  }

  catalog
}

pub fn Catalog.function(self, name: Str) -> read Function? {
  @package.functions[try @positions.get(name)]
}

fn no_such_function(name: Str, line: Int) -> TableError {
  TableError { line, message: "the package has no function {name}" }
}

table Misfit | message: Str {
  no_stream  | "has to take its stream first, as a pointer to a named type or as an interface"
  no_width   | "has no integer argument at that position"
  no_slice   | "has to write a string or a []byte, or fill a []byte, to have the width bytes"
  no_value   | "has arguments other than its stream, its width and one value"
  no_order   | "needs big or little after its width"
  no_padding | "has arguments other than its stream and its boundary"
}

fn bind(function: Function, side: Side, listed: Extent, order: Order) -> Helper {
  [stream, ..] = function.parameters else fail Misfit.no_stream
  if stream.type.name.is_empty() or not is_reference(stream.type.kind) { fail Misfit.no_stream }
  if function.is_variadic { fail Misfit.no_value }

  extent = match listed {
    :bits_in_argument(number) => Extent.bits_in_argument(width_position(function, number))
    :bytes_in_argument(number) => :bytes_in_argument(width_position(function, number))
    :boundary_in_argument(number, unit) =>
      :boundary_in_argument(width_position(function, number), unit)
    else => listed
  }

  payload = find_payload(function, side, extent)
  kind = payload_kind(function, payload)
  if extent is :whole_slice and (payload is :result or kind is not some(:string | :byte_slice)) {
    fail Misfit.no_slice
  }

  if order is :unordered and needs_order(extent, kind) { fail Misfit.no_order }
  Helper { side, extent, order, payload }
}

// A stream that's passed by value would lose its position.
pub fn is_reference(kind: Kind) -> Bool { kind is :pointer(_) | :interface | :imported }

fn width_position(function: Function, number: Size) -> Size {
  at = if function.has_receiver { number } else { number - 1 }
  if not (0 < at < function.parameters.size)
      or function.parameters[at].type.kind is not :integer(_, _) {
    fail Misfit.no_width
  }

  at
}

fn find_payload(function: Function, side: Side, extent: Extent) -> Payload {
  if extent.is_to_boundary() {
    needed = if extent is :boundary(_) { 1 } else { 2 }
    if function.parameters.size > needed { fail Misfit.no_padding }
    return :padding
  }

  var others = List<Size>()
  for at in 1..function.parameters.size {
    if extent != :bits_in_argument(at) and extent != :bytes_in_argument(at) { others.push(at) }
  }

  match others {
    [] => if side is :read
        and function.results.first() is some(first)
        and first.type.kind is not :error {
      :result
    } else {
      :padding
    }
    [at] if side is :write => :argument(at)
    [at] if function.parameters[at].type.kind is :pointer(_) | :byte_slice => :destination(at)
    else => fail Misfit.no_value
  }
}

pub fn payload_kind(function: Function, payload: Payload) -> Kind? {
  match payload {
    :argument(at) | :destination(at) => function.parameters[at].type.kind
    :result => function.results[0].type.kind
    :padding => none
  }
}

fn needs_order(extent: Extent, payload: Kind?) -> Bool {
  some(kind) = payload else return false
  if kind is :string | :byte_slice | :array(_) | :pointer(:string | :byte_slice | :array(_)) {
    return false
  }

  match extent {
    :bits(bits) => bits > 8
    :bits_in_argument(_) | :bytes_in_argument(_) => true
    :whole_slice | :delimited(_) | :boundary(_) | :boundary_in_argument(_, _) => false
  }
}
