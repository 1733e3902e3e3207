// A Go package as go/parser and go/types see it. go_source.go answers the port.
import glue
import ./layout { Site }

pub data SourceFile { name: Text, contents: List<u8> }

pub port GoSource {
  // Fails with Go's own message if the files don't parse, or don't type-check.
  load(files: [SourceFile]) readonly -> Package fails glue.LibraryError
}

pub data Package { functions: List<Function> }

pub data Function {
  name: Text,  // a method is Type.Method
  site: Site,
  has_receiver: Bool,
  is_variadic: Bool,
  parameters: List<Variable>,  // the receiver comes first
  results: List<Variable>,
}

pub data Variable { id: Int, name: Text, type: Type }

// `name` is that of the declared type, or of the one that a pointer points to. It may be empty.
pub data Type { kind: Kind, name: Text }

pub type Kind =
  | integer(bits: Size, is_signed: Bool)
  | float
  | boolean
  | string
  | byte_slice
  | slice
  | array(length: Int)
  | struct
  | pointer(target: Kind)
  | error
  | interface
  | imported  // from another package, which isn't read
  | other
