#!/usr/bin/env python3
"""Checks the command against what Go really does.

It makes random pairs in mixed styles, plants up to three mistakes in each reader, and runs them. A
version's layouts have to match exactly when its records survive the round trip. Both sides' offsets
and the first difference have to be where they really were, and each swap has to be marked. Some
pairs also get a step that can't be interpreted, which has to be shown in just the versions that reach it.
Arguments: [SEED [PAIRS]].
"""
import collections
import copy
import itertools
import json
import random
import re
import sys

from harness import run_both

VERSIONS = (1, 2, 3)
SEED = int(sys.argv[1]) if len(sys.argv) > 1 else 1
PAIRS = int(sys.argv[2]) if len(sys.argv) > 2 else 400
rng = random.Random(SEED)
serial = itertools.count()

TABLE = """versions 1 2 3
version-in version
write S.PutBig arg2 big
write S.PutLittle arg2 little
write S.PutBig16 16 big
write S.PutLittle16 16 little
write S.PutBool 1
write S.PutBytes bytes
write S.Pad arg1
write S.PutBigVarint delimited:big-varint
write S.PutLittleVarint delimited:little-varint
write S.PutString delimited:zero-ended
read S.GetBig arg1 big
read S.GetLittle arg1 little
read S.GetBig16 16 big
read S.GetLittle16 16 little
read S.GetBool 1
read S.GetBytes arg1*8
read S.Fill bytes
read S.Skip arg1
read S.GetBigVarint delimited:big-varint
read S.GetLittleVarint delimited:little-varint
read S.GetString delimited:zero-ended
"""

# The stream keeps one bit in each byte, and gives zeros once they've run out.
STREAM = """package main
import ("encoding/json"; "errors"; "fmt"; "math/bits"; "math/rand"; "os"; "runtime")
var ErrBad = errors.New("bad")
const delimited = -1 // in place of a size
type Feet uint32
type S struct { buf []byte; at int }
var calls [][3]int // each helper's line, offset and size
func note(at, n int) { _, _, line, _ := runtime.Caller(2); calls = append(calls, [3]int{line, at, n}) }
func (s *S) put(v uint64, n int) { for i := range n { s.buf = append(s.buf, byte(v>>i&1)) } }
func (s *S) get(n int) (v uint64) {
	for i := range n { if s.at < len(s.buf) { v |= uint64(s.buf[s.at]) << i }; s.at++ }
	return
}
func flip(v uint64, n int) (f uint64) { for range n { f, v = f<<1|v&1, v>>1 }; return }
func (s *S) PutLittle(v uint64, n int) { note(len(s.buf), n); s.put(v, n) }
func (s *S) PutBig(v uint64, n int) { note(len(s.buf), n); s.put(flip(v, n), n) }
func (s *S) PutLittle16(v uint16) { note(len(s.buf), 16); s.put(uint64(v), 16) }
func (s *S) PutBig16(v uint16) { note(len(s.buf), 16); s.put(flip(uint64(v), 16), 16) }
func (s *S) PutBool(v bool) { note(len(s.buf), 1); if v { s.put(1, 1) } else { s.put(0, 1) } }
func (s *S) Pad(n int) { note(len(s.buf), n); s.put(some(n), n) }
func (s *S) putBytes(d []byte) { for _, b := range d { s.put(uint64(b), 8) } }
func (s *S) PutBytes(d []byte) { note(len(s.buf), 8*len(d)); s.putBytes(d) }
func (s *S) PutString(d string) { note(len(s.buf), delimited); s.putBytes([]byte(d + "\\x00")) }
func (s *S) PutLittleVarint(v uint64) { note(len(s.buf), delimited); n := bits.Len64(v); s.put(uint64(n), 6); s.put(v, n) }
func (s *S) PutBigVarint(v uint64) { note(len(s.buf), delimited); n := bits.Len64(v); s.put(flip(uint64(n), 6), 6); s.put(v, n) }
func (s *S) GetLittle(n int) uint64 { note(s.at, n); return s.get(n) }
func (s *S) GetBig(n int) uint64 { note(s.at, n); return flip(s.get(n), n) }
func (s *S) GetLittle16() (uint16, error) { note(s.at, 16); return uint16(s.get(16)), nil }
func (s *S) GetBig16() (uint16, error) { note(s.at, 16); return uint16(flip(s.get(16), 16)), nil }
func (s *S) GetBool(v *bool) { note(s.at, 1); *v = s.get(1) == 1 }
func (s *S) Skip(n int) { note(s.at, n); s.at += n }
func (s *S) GetBytes(n int) (d []byte) { note(s.at, 8*n); for range min(n, 99) { d = append(d, byte(s.get(8))) }; return }
func (s *S) Fill(d []byte) { note(s.at, 8*len(d)); for i := range d { d[i] = byte(s.get(8)) } }
func (s *S) GetString() (d string) { note(s.at, delimited); for b := s.get(8); b != 0; b = s.get(8) { d += string(rune(b)) }; return }
func (s *S) GetLittleVarint() uint64 { note(s.at, delimited); return s.get(int(s.get(6))) }
func (s *S) GetBigVarint() uint64 { note(s.at, delimited); return s.get(int(flip(s.get(6), 6))) }
func letters() (d string) { for range some(2) { d += string(rune('a' + some(4))) }; return }
var flag bool
var spare uint64
var hook = func(*S) {}
var steps, signal = map[int]int{1: 1}, make(chan int, 1)
type Part interface{ Visit(*S) }
type Leaf struct{}
func (Leaf) Visit(*S) {}
var visitor Part = Leaf{}
func again(s *S, n int) { if n > 0 { again(s, n-1) } }
func many(s *S, values ...int) {}
func careful(s *S) error { if fmt.Sprintf("%p", s) == "" { return ErrBad }; return nil }
var random = rand.New(rand.NewSource(1))
func some(bits int) uint64 { return random.Uint64() >> (64 - bits) }
func sizes(calls [][3]int) (all []int) { for _, call := range calls { all = append(all, call[2]) }; return }
func try[T any](fill func(*T, int), put func(*T, int) []byte, get func([]byte, *T, int) error) {
	for version := 1; version <= 3; version++ {
		survives, lengths := true, map[int]bool{}
		var written [][3]int
		for range 40 {
			var sent, got T
			fill(&sent, version)
			calls = [][3]int{}
			data := put(&sent, version)
			written, calls, lengths[len(data)] = calls, [][3]int{}, true
			func() {
				defer func() { survives = recover() == nil && survives }()
				survives = get(data, &got, version) == nil && survives
			}()
			survives = survives && fmt.Sprint(sent, sizes(written)) == fmt.Sprint(got, sizes(calls))
		}
		json.NewEncoder(os.Stdout).Encode([]any{survives, lengths, written, calls})
	}
}
"""


# For each type of number: its widths, a random value, and how it's turned into a uint64 and back.
Number = collections.namedtuple("Number", "widths value to_wire from_wire")
NUMBERS = {name: Number(widths, f"{name}(some({{}}))", "uint64({})", f"{name}({{}})") for name, widths in {
    "uint8": [3, 8], "int16": [12, 16], "uint16": [8, 12, 16], "Feet": [16, 32], "int": [3, 8, 32]}.items()} | {
    "uint64": Number([3, 8, 12, 16, 32], "some({})", "{}", "{}"),
    "float64": Number([8, 16], "float64(some({}))/4 - 10", "uint64(({} + 10) * 4)", "float64({})/4 - 10"),
    "float32": Number([32], "float32(some({}))", "uint64(math.Float32bits({}))", "math.Float32frombits(uint32({}))"),
    "bool": Number([1], "some({}) == 1", None, "{} != 0"),
}
UNNAMED = ("magic", "padding")
ARRAY_LENGTHS = [2, 9]

# Steps that can't be interpreted. These leave the bytes alone, so the pair would otherwise agree.
# Each @ is a new name, and STEP uses 5 bits of the stream.
ODD_STEPS = [
    "defer func() {}()", "func() {}()", "hook(s)", "visitor.Visit(s)", "again(s, 2)", "many(s, 1, 2)",
    "go hook(nil)", "goto @\n@:", "@: for range 2 { continue @ }", "for flag {}", "for @ := 9; @ > 0; @-- {}",
    "for range steps {}", "for range letters()[0:] {}", "select { default: }", "signal <- 1; <-signal",
    "switch any(s).(type) {}", "_ = bits.Len(1)", "spare++", "careful(s)",
    "if flag { STEP }", "if !flag { } else { STEP }", "if flag { return nil }", "switch spare { case 1<<60: STEP }",
    "for range 20 { if flag { hook(s) } }", "for range 20 { break }", "for range len(steps) - 1 { STEP }",
    "if flag { hook(s); return ErrBad }", "_ = flag && careful(s) == nil",
]

# And these move the stream, so that any offset that came after them would be wrong.
ODD_MOVES = [
    "func() { STEP }()", "if !flag { STEP }", "for @ := 1; @ < 3; @++ { STEP }", "for range steps { STEP }",
    "@ := s.MOVE; @(5)", "(*S).MOVE(s, 5)", "s.MOVE(len(steps))",
]

# Until a helper has been given it, a function's own stream is a struct like any other, and these can
# be followed. So their pairs start with the version.
ODD_USES = ["s.at += 0", "_ = *s", "_ = s.buf[:0]", "s.buf = append(s.buf, 0); s.at++"]

# What a number's value goes through, so that its width is known but not its name.
ODD_VALUES = ["({} ^ 0)", "({} << (spare*0))", "(^^{})", "({} + spare*0)", "max({}, 0)", "({} % (1 << 40))"]


def new_parts(depth):
    """A list of a record's parts. `since` is the first version that has the part."""
    parts = []
    for _ in range(rng.randint(2, 6 - depth)):
        kinds = ["number"] * 11 + ["magic", "padding", "text", "tag", "varint", "string"]
        kind = rng.choice(kinds + ["struct", "array", "list"] * 2 * (depth < 2))
        part = dict(kind=kind, name=f"F{next(serial)}", bits=rng.choice([3, 8, 8, 12, 16, 16, 32]),
                    order=rng.choice(["Big", "Little"]), since=rng.choice([1, 1, 1, 2, 3]) if parts else 1)
        if kind == "number":
            part["type"] = rng.choice(list(NUMBERS))
            part["bits"] = rng.choice(NUMBERS[part["type"]].widths)
        if kind == "magic":
            part["value"] = rng.choice([1, 6])
        if kind in ("text", "list"):
            part["bits"] = rng.choice([3, 4])
        if kind == "text":
            part.update(type=rng.choice(["[]byte", "string"]), has_varint=rng.random() < 0.3)
        if kind in ("struct", "array", "list"):
            part.update(parts=new_parts(depth + 1), count=rng.choice(ARRAY_LENGTHS))
        parts.append(part)
    return parts


def declare(name, parts, out, has_version=False):
    """Declares a record's type, and a function that fills one in at random."""
    fields, fills = ["Version uint8"] * has_version, ["f.Version = uint8(version)"] * has_version
    for part in parts:
        kind, field, place, item = part["kind"], part["name"], f"f.{part['name']}", f"T{part['name']}"
        if kind in UNNAMED or kind == "odd":
            continue
        if "parts" in part:
            declare(item, part["parts"], out)
        each = f"for i := range {place} {{ fill{item}(&{place}[i], version) }}"
        if kind == "number":
            declared, fill = part["type"], f"{place} = {NUMBERS[part['type']].value.format(part['bits'])}"
        else:
            declared, fill = {
                "text": (part.get("type"), f"{place} = {part.get('type')}(letters())"),
                "tag": ("[2]byte", f"{place} = [2]byte{{byte(some(8)), byte(some(8))}}"),
                "varint": ("uint32", f"{place} = uint32(some(20))"),
                "string": ("string", f"{place} = letters()"),
                "struct": (item, f"fill{item}(&{place}, version)"),
                "array": (f"[{part.get('count')}]{item}", each),
                "list": (f"[]{item}", f"{place} = make([]{item}, some(2)); {each}")}[kind]
        fields.append(f"{field} {declared}")
        fills.append(f"if version >= {part['since']} {{ {fill} }}")
    out.append(f"type {name} struct {{ {'; '.join(fields)} }}")
    out.append(f"func fill{name}(f *{name}, version int) {{ {'; '.join(fills)} }}")


def function(record, parts, statements, out):
    name = f"do{next(serial)}"
    body = code(parts, "f", statements, out)
    out.append(f"func {name}(s *S, f *{record}, version int) error {{\n{body}\nreturn nil\n}}")
    return name


def code(parts, owner, statements, out, version="version"):
    lines = []
    for part in parts:
        text, since = statements(part, f"{owner}.{part['name']}", out), part["since"]
        lines.append(text if since == 1 else rng.choice([
            f"if {version} >= {since} {{\n{text}\n}}", f"if {version} < {since} {{\n}} else {{\n{text}\n}}",
            f"switch {version} {{\ncase {', '.join(map(str, range(since, 4)))}:\n{text}\n}}"]))
    return "\n".join(lines)


def inner(part, place, statements, out):
    if rng.random() < 0.5:
        return code(part["parts"], place, statements, out)
    name = function(f"T{part['name']}", part["parts"], statements, out)
    return f"if err := {name}(s, &{place}, version); err != nil {{\nreturn err\n}}"


def label(part):
    """Ends the line of a helper's call. A write and a read belong together if their labels are equal."""
    if part["kind"] in UNNAMED:
        return f" // unnamed {part.get('value')} {part['order']}"
    has_order = part["kind"] not in ("tag", "string") and part.get("type") != "bool"
    return f" // {part['name']} {part['order'] * has_order}"


def odd_step(part, move):
    text = part["text"].replace("STEP", "s.MOVE(5)").replace("MOVE", move)
    return "{\n" + text.replace("@", f"i{next(serial)}") + "\n}"


def put_number(part, value):
    value = part.get("odd_value", "{}").format(value)
    if part["kind"] == "varint" or part.get("has_varint"):
        return f"s.Put{part['order']}Varint({value}){label(part)}"
    if part["bits"] == 16 and rng.random() < 0.5:
        return f"s.Put{part['order']}16(uint16({value})){label(part)}"
    return f"s.Put{part['order']}({value}, {part['bits']}){label(part)}"


def writes(part, place, out):
    kind, i = part["kind"], f"i{next(serial)}"
    if kind == "odd":
        return odd_step(part, "Pad")
    if part.get("type") == "bool":
        return f"s.PutBool({place}){label(part)}"
    if kind == "number":
        return put_number(part, NUMBERS[part["type"]].to_wire.format(place))
    if kind in ("magic", "varint"):
        return put_number(part, part.get("value", f"uint64({place})"))
    if kind in ("padding", "tag", "string"):
        calls = dict(padding=f"s.Pad({part['bits']})", tag=f"s.PutBytes({place}[:])", string=f"s.PutString({place})")
        return calls[kind] + label(part)
    if kind == "struct":
        return inner(part, place, writes, out)
    count = f"if len({place}) > 7 {{ return ErrBad }}\n{put_number(part, f'uint64(len({place}))')}\n" * (kind != "array")
    if kind == "text":
        return f"{count}s.PutBytes([]byte({place})) // bytes"
    head, item = rng.choice([(f"for {i} := range {place} {{ _ = {i}", f"{place}[{i}]"),
                             (f"for {i} := 0; {i} < len({place}); {i}++ {{", f"{place}[{i}]"),
                             (f"for _, {i} := range {place} {{ _ = {i}", i)])
    return f"{count}{head}\n{inner(part, item, writes, out)}\n}}"


def reads_number(part, place, get):
    i, end, convert = f"i{next(serial)}", label(part), NUMBERS[part["type"]].from_wire.format
    if "odd_value" in part:
        return f"{place} = {convert(part['odd_value'].format(get))}{end}"
    if part["bits"] == 1 and rng.random() < 0.5:
        return f"s.GetBool(&{place}){end}"
    if part["bits"] == 16 and rng.random() < 0.5:
        return f"{i}, err := s.Get{part['order']}16(){end}\nif err != nil {{ return err }}\n{place} = {convert(f'uint64({i})')}"
    return rng.choice([f"{place} = {convert(get)}{end}", f"{i} := {get}{end}\n{place} = {convert(i)}",
                       f"{i} := &{place}\n*{i} = {convert(get)}{end}"])


def reads(part, place, out):
    if part["kind"] == "odd":
        return odd_step(part, "Skip")
    kind, i, item = part["kind"], f"i{next(serial)}", f"T{part['name']}"
    is_varint = kind == "varint" or part.get("has_varint")
    get, end = f"s.Get{part['order']}" + ("Varint()" if is_varint else f"({part['bits']})"), label(part)
    if kind == "number":
        return reads_number(part, place, get)
    if kind == "padding" or (kind == "magic" and rng.random() < 0.2):
        return rng.choice([f"s.Skip({part['bits']})", get, f"_ = {get}"]) + " // skip"
    if kind == "magic":
        return f"if {get} != {part['value']} {{ return ErrBad }}{end}"
    if kind in ("varint", "string"):
        return f"{place} = {f'uint32({get})' if is_varint else 's.GetString()'}{end}"
    if kind == "tag":
        return rng.choice([f"s.Fill({place}[:])", f"copy({place}[:], s.GetBytes(2))"]) + end
    if kind == "text":
        return f"{place} = {part['type']}(s.GetBytes( // bytes\nint({get}))){end}"
    if kind == "struct":
        return inner(part, place, reads, out)
    if kind == "list" and rng.random() < 0.5:
        return f"for range {get} {{{end}\nvar {i} {item}\n{inner(part, i, reads, out)}\n{place} = append({place}, {i})\n}}"
    start, over = (f"{place} = make([]{item}, {get}){end}\n", place) if kind == "list" else ("", part["count"])
    return f"{start}for {i} := range {over} {{ _ = {place}[{i}]\n{inner(part, f'{place}[{i}]', reads, out)}\n}}"


def top_function(header, start, parts, statements, has_version, result, out):
    """`result` is what it returns before its error, if anything."""
    holder = rng.choice(["version", "f.Version"]) if has_version else "version"
    body = f"{start}\n_ = version\n{code(parts, 'f', statements, out, holder)}\nreturn nil"
    if result:
        body = re.sub(r"return (?=err|ErrBad)", "return nil, ", body.replace("return nil", f"return {result}, nil"))
    out.append(f"func {header} {{\n{body}\n}}")


def writer(record, parts, has_version, out):
    """Declares Put<record>, and returns a closure that calls it."""
    parameter, argument = ("", "") if has_version else (", version int", ", version")
    start = "s.PutBig(uint64(f.Version), 4) // version\nversion := int(f.Version)" * has_version
    if rng.random() < 0.5:
        header, result = f"Put{record}(s *S, f *{record}{parameter}) error", None
        call = f"var s S; Put{record}(&s, f{argument}); return s.buf"
    else:
        header, result = f"Put{record}(f *{record}{parameter}) ([]byte, error)", "s.buf"
        start = rng.choice(["s := &S{}", "s := new(S)", "s := &S{buf: make([]byte, 0, 64)}"]) + "\n" + start
        call = f"data, _ := Put{record}(f{argument}); return data"
    top_function(header, start, parts, writes, has_version, result, out)
    return f"func(f *{record}, version int) []byte {{ {call} }}"


def reader(record, parts, has_version, has_own_stream, newest, out):
    """Declares Get<record>, which refuses versions after `newest`, and returns a closure that calls it."""
    parameter, argument = ("", "") if has_version else (", version int", ", version")
    refuse = lambda version: f"if {version} > {newest} {{ return ErrBad }}"
    start = refuse("version") if not has_version else rng.choice([
        f"f.Version = uint8(s.GetBig(4)) // version\n{refuse('f.Version')}\nversion := int(f.Version)",
        f"version := int(s.GetBig(4)) // version\n{refuse('version')}\nf.Version = uint8(version)",
        f"v := s.GetBig(4) // version\n{refuse('v')}\nf.Version = uint8(v)\nversion := int(v)"])
    stream, given = "s *S", "&S{buf: data}"
    if has_own_stream:
        stream, given, start = "data []byte", "data", f"s := {given}\n{start}"
    if rng.random() < 0.5:
        header, result = f"Get{record}({stream}, f *{record}{parameter}) error", None
        call = f"return Get{record}({given}, f{argument})"
    else:
        header, result, start = f"Get{record}({stream}{parameter}) (*{record}, error)", "f", f"f := &{record}{{}}\n{start}"
        call = f"got, err := Get{record}({given}{argument}); if err == nil {{ *f = *got }}; return err"
    top_function(header, f"{start}\n_ = s", parts, reads, has_version, result, out)
    return f"func(data []byte, f *{record}, version int) error {{ {call} }}"


def some_level(parts):
    """These parts, or those of a group somewhere inside them."""
    while (groups := [part for part in parts if "parts" in part]) and rng.random() < 0.5:
        parts = rng.choice(groups)["parts"]
    return parts


def plant_mistake(parts):
    if not parts:
        return
    part, mistake = rng.choice(parts), rng.choice(["swap", "swap", "shuffle", "drop", "size", "order", "since", "content"])
    numbers = [(a, b) for a, b in itertools.combinations(parts, 2)
               if a["kind"] == b["kind"] == "number" and a["bits"] == b["bits"]]
    if mistake == "swap" and numbers:
        a, b = rng.choice(numbers)
        for key in ("name", "type"):
            a[key], b[key] = b[key], a[key]
    elif mistake == "shuffle":
        rng.shuffle(parts)
    elif mistake == "drop":
        parts.remove(part)
    elif mistake == "content" and part["kind"] == "number":
        part.update(kind="padding", type=None)
    elif mistake == "content" and part["kind"] == "magic":
        part["value"] += 1
    elif mistake == "size":
        part["count" if part["kind"] == "array" else "bits"] += 1
    elif mistake == "order":
        part["order"] = "Big" if part["order"] == "Little" else "Little"
    elif mistake == "since":
        part["since"] = part["since"] % 3 + 1


def plant_oddity(parts):
    numbers = [part for part in parts if part["kind"] == "number" and part["type"] != "bool"]
    if numbers and rng.random() < 0.2:
        rng.choice(numbers)["odd_value"] = next(odd_values)
    else:
        part = dict(kind="odd", name=f"F{next(serial)}", text=next(odd_steps), since=rng.choice([1, 1, 2, 3]))
        parts.insert(rng.randint(0, len(parts)), part)


def is_odd(part):
    return part["kind"] == "odd" or "odd_value" in part


def in_version(parts, version):
    """Each part that this version has, at any depth, in the stream's order."""
    for part in parts:
        if version >= part["since"]:
            yield part
            yield from in_version(part.get("parts", []), version)


Case = collections.namedtuple("Case", "writer_parts reader_parts needs_helper")
Call = collections.namedtuple("Call", "line bit size")
Row = collections.namedtuple("Row", "sign writer reader")  # The reader's side ends with the marks.


def check_verdict(headline, survives, lengths):
    assert ("the layouts match" in headline) == survives
    if survives:
        assert headline.endswith("their length varies" if len(lengths) > 1 else f"are {min(lengths)} bits long")
    tally["agreed" if survives else "differed"] += 1


def check_offsets(side, cells, calls):
    for cell in cells:
        if found := re.match(r" *(\d+)  .*?  (\d+|\S+-\S+)(?: big| little)? +pairs.go:(\d+)", cell):
            bit, size, line = int(found[1]), int(found[2]) if found[2].isdigit() else -1, int(found[3])
            # A reader that failed a check didn't get any further.
            if side == "writer" or (calls and bit <= calls[-1].bit):
                assert Call(line, bit, size) in calls, f"the {side}'s bit {bit}"
                tally[f"{side}'s offsets"] += 1


def belong_together(put, got):
    if not (put and got and put.size == got.size):
        return False
    return labels[put.line] == labels[got.line] or (labels[put.line].startswith("unnamed") and labels[got.line] == "skip")


def check_first_difference(headline, rows, written, read):
    if not (found := re.search(r"the first difference is at bit (\d+)", headline)):
        return
    real = next(((put or got).bit for put, got in itertools.zip_longest(written, read)
                 if not belong_together(put, got)), float("inf"))
    row = next(row for row in rows if row.sign == ">")
    if "(refuses)" in row.reader:
        assert len(read) <= 1 and int(found[1]) == 0, "it really reads more than the version"
        tally["refusals"] += 1
        return
    # A wrong count is reported where its group starts, and a label doesn't tell one item from the next.
    is_about_rounds = re.search(r"[{}]|\[\d", row.writer + row.reader)
    assert int(found[1]) <= real if is_about_rounds else int(found[1]) == real, f"it's really at bit {real}"
    tally["first differences"] += 1


def check_swaps(rows, writer_parts, reader_parts):
    written, read = ([part["name"] for part in parts if part["kind"] == "number" and not is_odd(part)]
                     for parts in (writer_parts, reader_parts))
    marked = [row for row in rows if "swapped" in row.reader]
    names_in = lambda cells: set(re.findall(r"F\d+", " ".join(cells)))
    on_both_sides = names_in(row.writer for row in marked) & names_in(row.reader for row in marked)
    for a, b in itertools.combinations([name for name in written if name in read], 2):
        if read.index(a) > read.index(b):
            assert a in on_both_sides or b in on_both_sides, f"{a} and {b} are swapped"
            tally["swaps"] += 1


def check(section, run, case):
    survives, lengths, written, read = run
    written, read = [Call(*call) for call in written], [Call(*call) for call in read]
    headline, _, *lines = section.splitlines()
    rows = [Row(line[0], *line[1:].split("|")) for line in lines if "|" in line]
    # A reader that makes its own stream can't be interpreted if it never uses it.
    is_unclear = any(map(is_odd, case.writer_parts + case.reader_parts)) or (case.needs_helper and not read)
    overruns = any(part["kind"] == "array" and part["count"] not in ARRAY_LENGTHS for part in case.reader_parts)
    assert ("is long enough" in section) == overruns
    assert ("not interpreted" in section) == (is_unclear or overruns)
    if is_unclear:
        assert "the layouts match" not in headline
        if survives:
            assert "can't tell" in headline, "nothing really differs"
            tally["unclear"] += 1
    else:
        check_verdict(headline, survives, lengths)
    check_offsets("writer", [row.writer for row in rows], written)
    check_offsets("reader", [row.reader for row in rows], read)
    check_first_difference(headline, rows, written, read)
    check_swaps(rows, case.writer_parts, case.reader_parts)


source, tries, table, pairs = ['package main\nimport ("math"; "math/bits")\nvar _, _ = math.Pi, bits.UintSize'], [], TABLE, []
odd_steps, odd_values = itertools.cycle(ODD_STEPS + ODD_MOVES + ODD_USES), itertools.cycle(ODD_VALUES)
for pair in range(PAIRS):
    written = new_parts(0)
    read = copy.deepcopy(written)
    for _ in range(rng.choice([0, 1, 1, 2, 3])):
        plant_mistake(some_level(read))
    if rng.random() < 0.3:
        for side in rng.choice([[written], [read], [written, read]]):
            plant_oddity(some_level(side))
    record, newest = f"R{pair}", rng.choice([2] + [3] * 9)
    has_version = rng.random() < 0.5 or any(part.get("text") in ODD_USES for part in in_version(written + read, 3))
    declare(record, written, source, has_version)
    has_own_stream = rng.random() < 0.5
    put = writer(record, written, has_version, source)
    get = reader(record, read, has_version, has_own_stream, newest, source)
    table += f"pair Put{record} Get{record}\n" + f"version-in {record}.Version\n" * has_version
    tries.append(f"try(fill{record}, {put}, {get})")
    pairs.append({version: Case(list(in_version(written, version)), list(in_version(read, version)) * (version <= newest),
                                needs_helper=has_own_stream and version <= newest) for version in VERSIONS})

source = "\n".join(source) + "\n"
labels = {number: line.partition(" // ")[2] for number, line in enumerate(source.splitlines(), 1)}
real, said = run_both({"stream.go": STREAM + "func main() {\n" + "\n".join(tries) + "\n}\n", "pairs.go": source}, table)
sections = said.stdout.split("\nVersion ")[1:]
assert len(sections) == PAIRS * len(VERSIONS), said.returncode

tally = collections.Counter()
cases = itertools.product(enumerate(pairs), VERSIONS)
for ((pair, sides), version), run, section in zip(cases, real.splitlines(), sections, strict=True):
    try:
        check(section, json.loads(run), sides[version])
    except AssertionError:
        print(f"seed {SEED}, pair {pair}, version {section}", file=sys.stderr)
        raise

print(dict(tally))
least = {"agreed": 0.75, "differed": 0.5, "writer's offsets": 5, "reader's offsets": 5, "first differences": 0.3,
         "swaps": 0.3, "refusals": 0.02, "unclear": 0.1}
assert all(tally[what] > share * PAIRS for what, share in least.items()), "too little was tried"
