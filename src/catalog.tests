import ./go_source { GoSource, SourceFile }
import ./helper_table

const source = `
  package p
  type S struct{}
  func (s *S) Put(v uint16) {}
  func (s *S) PutBits(v uint64, n int) {}
  func (s *S) Get() (uint16, error) { return 0, nil }
  func (s *S) Fill(into []byte) error { return nil }
  func (s *S) Skip(n int) error { return nil }
  func padTo(s *S, n int) {}
  func (s S) Copied(v byte) {}
  func putBits(s *S, n int, v uint64) {}
  `

fn catalog_with(line: Str) -> Catalog {
  package = GoSource.load([SourceFile { name: "a.go", contents: source.bytes }])
  Catalog(package, helper_table.parse("pair S.Put S.Get 1\n{line}"))
}

fn bound(line: Str) -> (Extent, Payload) {
  helper = catalog_with(line).helpers.values()[0]
  (helper.extent, helper.payload)
}

test bound {
  "write S.Put 16 big"       => (:bits(16), :argument(1))
  "write S.PutBits arg2 big" => (:bits_in_argument(2), :argument(1))
  "write putBits arg2 big"   => (:bits_in_argument(1), :argument(2))
  "read S.Get 16 little"     => (:bits(16), :result)
  "read S.Fill bytes"        => (:whole_slice, :destination(1))
  "read S.Skip arg1*8"       => (:bytes_in_argument(1), :padding)
  "read S.Get align:8"       => (:boundary(8), :padding)
  "read S.Skip align:arg1*8" => (:boundary_in_argument(1, 8), :padding)
  "write padTo align:arg2"   => (:boundary_in_argument(1, 1), :padding)
}

fn complaint(line: Str) -> Text {
  _ = catalog_with(line) catch TableError(e) { return e.message }
  "accepted"
}

test "an entry that doesn't fit its function is refused" {
  expect complaint("write S.Nope 8") == "the package has no function S.Nope"
  expect complaint("pair S.Put Nope 1") == "the package has no function Nope"
  expect complaint("write S.Put 16") == "S.Put needs big or little after its width"
  expect complaint("write S.PutBits arg2") == "S.PutBits needs big or little after its width"
  expect complaint("write S.PutBits arg3 big") == "S.PutBits {Misfit.no_width.message}"
  expect complaint("write putBits arg1 big") == "putBits {Misfit.no_width.message}"
  expect complaint("write S.PutBits 8") == "S.PutBits {Misfit.no_value.message}"
  expect complaint("read S.Put 8") == "S.Put {Misfit.no_value.message}"
  expect complaint("write S.Put bytes") == "S.Put {Misfit.no_slice.message}"
  expect complaint("write S.Copied 8") == "S.Copied {Misfit.no_stream.message}"
}

test "a helper that pads to a boundary takes no value" {
  expect complaint("write S.Put align:8") == "S.Put {Misfit.no_padding.message}"
  expect complaint("read S.Fill align:8") == "S.Fill {Misfit.no_padding.message}"
  expect complaint("write S.PutBits align:arg2") == "S.PutBits {Misfit.no_padding.message}"
  expect complaint("read S.Get align:arg1") == "S.Get {Misfit.no_width.message}"
}

const declarations = `
  package p
  import "config"
  const Newest = 2
  var current int
  var options struct{ Level int }
  type Head struct{ Version int }
  type Frame struct{ Head; _ int }
  type Copy Head
  type Alias = Head
  type Box[T any] struct{ Item T }
  func (f *Frame) Get(given any) (result int) {
    type Inner struct{ Level int }
    switch typed := given.(type) { case int: local := typed; return local }
    return config.Version
  }
  `

test "of all the names that a package's words make, version-in takes just those that hold a value" {
  package = GoSource.load([SourceFile { name: "a.go", contents: declarations.bytes }])
  words = `
    _ p config Newest current options Level Head Version Frame Copy Alias Box T Item f Get given
    result Inner typed local int version
    `.words()
    .list()

  var accepted = List<Text>()
  for name in words.flat_map(word => words.map(owner => "{owner}.{word}") + ["{word}"]) {
    _ = Catalog(
      package,
      helper_table.parse("pair Frame.Get Frame.Get 1\nversion-in {name}"),
    ) catch e {
      expect e.line == 2 and e.message.ends_with(" {name}")
      continue
    }

    accepted.push(name)
  }

  expect accepted.sorted().join(" ")
    == "Box.Item Copy.Version Frame.Head Head.Version Inner.Level config.Version current f given local options result typed"
}
