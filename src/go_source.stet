// A Go package as go/parser and go/types see it. go_source.go answers the port.
import glue
import ./layout { Site }

pub data SourceFile { name: Text, contents: List<u8> }

pub port GoSource {
  // Fails with Go's own message if the files don't parse, or don't type-check.
  load(files: [SourceFile]) readonly -> Package fails glue.LibraryError
}

// Expressions and statements refer to each other by their positions in these lists, because a deep
// tree can't be passed from Go.
pub data Package {
  functions: List<Function>,
  variables: List<Text>,  // and parameters, and fields as Type.Field
  expressions: List<Expression>,
  statements: List<Statement>,
}

pub data Function {
  name: Text,  // a method is Type.Method
  site: Site,
  has_receiver: Bool,
  is_variadic: Bool,
  parameters: List<Variable>,  // the receiver comes first
  results: List<Variable>,
  body: Size?,
}

pub data Variable { id: Int, name: Text, type: Type }

// `name` is that of the declared type, or of the one that a pointer points to. It may be empty.
pub data Type { kind: Kind, name: Text }

pub type Kind =
  | integer(bits: Size, is_signed: Bool)
  | float
  | boolean
  | string
  | byte_slice
  | slice
  | array(length: Size)
  | struct
  | pointer(target: Kind)
  | error
  | interface
  | imported  // from another package, which isn't read
  | other

// `has_interface` is whether its type is an interface, or a struct or an array that may hold one.
pub data Expression { form: Form, type: Type, has_interface: Bool, site: Site }

// What Go does implicitly is spelled out: following a pointer, taking a receiver's address and
// passing through an embedded field. Constant expressions are already worked out.
pub type Form =
  | integer(Int)
  | boolean(Bool)
  | literal(text: Text, size: Size?)  // any other constant, with its size if it's a string
  | nil
  | zero
  | variable(Variable)
  | global(name: Text)
  // A package-level error, such as io.EOF. If it's unique, none with another name equals it.
  | sentinel(name: Text, is_unique: Bool)
  | field(of: Size, name: FieldName)
  | index(of: Size, at: Size)
  | prefix(of: Size, end: Size?)  // x[:] or x[:end]
  | follow(pointer: Size)
  | address(of: Size)
  | convert(of: Size)
  | invert(of: Size)
  | binary(operator: Operator, left: Size, right: Size)
  | members(List<Member>)                        // a struct literal
  | items(List<Size>)                            // an array or slice literal
  | call(function: Text, arguments: List<Size>)  // a receiver is the first argument
  // `has_formatter` is whether an argument may have a method that fmt calls, such as String.
  | imported_call(function: Text, arguments: List<Size>, has_formatter: Bool)
  | builtin(function: Text, arguments: List<Size>)
  | unsupported(what: Text)

pub data FieldName { owner: Text, name: Text }
pub data Member { name: FieldName, value: Size }

pub type Operator =
  | plus
  | minus
  | times
  | divided
  | remainder
  | equal
  | unequal
  | less
  | at_most
  | greater
  | at_least
  | both
  | either
  | shift_left
  | shift_right
  | mask   // &
  | clear  // &^
  | join   // |
  | other

// `may_jump` is only set for a loop or an unsupported statement, which may not be traced. It's
// whether that has a return in it, or a jump to a label. Likewise, `may_continue` is whether it may
// continue a loop around it.
pub data Statement { action: Action, site: Site, may_jump: Bool, may_continue: Bool }

pub type Action =
  | evaluate(Size)
  | declare(Variable)
  | assign(targets: List<Size?>, values: List<Size>)  // `_` is none, and one call may give all
  | finish(values: List<Size>)                        // return
  | block(List<Size>)
  | branch(condition: Size, then: Size, otherwise: Size?)
  | breakable(Size)  // the branches that a switch turns into
  | leave            // break
  | skip             // continue
  | repeat(Loop)
  | unsupported(what: Text)

// A range loop, or `for i := 0; i < over; i++`, which works `over` out again before each round.
pub data Loop { counter: Variable?, item: Variable?, over: Size, is_retested: Bool, body: Size }
