fn file(name: Str, text: Str) -> SourceFile { SourceFile { name, contents: text.bytes } }

fn load(text: Str) -> Package { GoSource.load([file("a.go", "package p\n{text}")]) }

fn complaint(files: [SourceFile]) -> Text {
  _ = GoSource.load(files) catch e { return e.message }
  "accepted"
}

test "functions, methods and an interface's methods are listed with their types" {
  functions = load(`
    type W struct{}
    type Sink interface { Put(uint8) }
    func (w *W) Bits(value uint64, n int) error { return nil }
    func Free(tag [4]byte, data []byte, more ...string) {}
    `).functions

  expect functions.map(function => function.name) == ["Sink.Put", "W.Bits", "Free"]
  expect functions[1].site == Site { file: "a.go", line: 4 }
  expect functions[1].parameters.map(each => each.type) == [
    Type { kind: :pointer(:struct), name: "W" },
    Type { kind: :integer(64, false), name: "" },
    Type { kind: :integer(64, true), name: "" },
  ]
  expect functions[1].results[0].type.kind is :error
  expect functions[2].is_variadic and not functions[2].has_receiver
  expect functions[2].parameters.map(each => each.type.kind) == [:array(4), :byte_slice, :slice]
}

test "an import isn't read, and isn't an error" {
  functions = load(`
    import "bytes"
    func Put(out *bytes.Buffer, v byte) { out.WriteByte(v) }
    `).functions
  expect functions[0].parameters[0].type == Type { kind: :imported, name: "bytes.Buffer" }
}

test "a package that doesn't compile is refused" {
  expect complaint([file("a.go", "package p\nfunc (")]).starts_with("a.go:2:")
  expect complaint([file("a.go", "package p\nvar x = y")]) == "a.go:2:9: undefined: y"
  expect complaint([file("a.go", "package p"), file("b.go", "package q")]).starts_with("b.go:1:")
  expect complaint([file("a.go", "")]).starts_with("a.go:1:")
  expect complaint([]) == "there are no Go files to read"
}

test "a file that the build would leave out is left out" {
  expect complaint([file("a.go", "package p"), file("b.go", "//go:build ignore\n\npackage main")])
    == "accepted"
}

// Writes out the last expression of a function's body.
fn lowered(expression: Str) -> Text {
  package = load("""
    import ("errors"; "io")
    const Size = 2 * 4
    var ErrBad, limit = errors.New("bad"), 3
    type Head struct\{ N int }
    func (h *Head) Count() int \{ return h.N }
    type Frame struct\{ Head; Tag *[4]byte }
    func last(f *Frame, g func() int) \{ _ = any({expression}) }
    """)
  :convert(inner) = package.expressions[package.expressions.size - 1].form else return "?"
  show(package, inner)
}

fn show(package: Package, at: Size) -> Text {
  match package.expressions[at].form {
    :variable(variable) => variable.name
    :field(of, name) => "{show(package, of)}.{name.owner}:{name.name}"
    :index(of, item) => "{show(package, of)}[{show(package, item)}]"
    :follow(of) => "(*{show(package, of)})"
    :address(of) => "&{show(package, of)}"
    :call(name, arguments) => "{name}({arguments.map(each => show(package, each)).join(", ")})"
    :integer(number) => "{number}"
    :unsupported(what) => "unsupported: {what}"
    :global(name) => "global {name}"
    :sentinel(_, _) => "sentinel"
    :zero => "zero"
    else => "?"
  }
}

test lowered {
  "Size + len(f.Tag)" => "12"
  "f.N"               => "(*f).Frame:Head.Head:N"
  "f.Count()"         => "Head.Count(&(*f).Frame:Head)"
  "f.Tag[1]"          => "(*(*f).Frame:Tag)[1]"
  "new(Head)"         => "&zero"
  "ErrBad"            => "sentinel"
  "io.EOF"            => "sentinel"
  "limit"             => "global limit"
  "g()"               => "unsupported: a call of g"
  "f.Tag[1:]"         => "unsupported: a slice that isn't x[:] or x[:n]"
}

test "a package that can't be checked without its imports is refused" {
  source = "package p\nimport \"io\"\ntype W interface\{ io.Writer }\nfunc f(w W) \{ w.Write(nil) }"
  expect complaint([file("a.go", source)]).ends_with("(imports aren't read, which may be why)")
}
