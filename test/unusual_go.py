#!/usr/bin/env python3
"""Checks the verdicts on Go that's outside the styles of against_go.py, by running it.

Each family makes many small pairs around one feature of Go. In most, the command may say that it
can't tell. But if it says that a version matches, records have to survive the round trip, and if it
says that it differs, they mustn't. Arguments: [SEED].
"""
import collections
import itertools
import random
import re
import sys

from harness import run_both

VERSIONS = (1, 2, 3)
rng = random.Random(int(sys.argv[1]) if len(sys.argv) > 1 else 1)

TABLE = """versions 1 2 3
version-in version F.Version
write S.Put8 8
write S.Put16 16 big
write S.Put64 64 big
write S.PutReal 64 big
write S.PutBytes bytes
write S.Pad arg1*8
read S.Get8 8
read S.GetFlag 8
read S.GetOne 8
read S.GetBox 8
read S.Get16 16 big
read S.Get64 64 big
read S.GetReal 64 big
read S.FillReal 64 big
read S.GetBytes arg1*8
read S.Fill bytes
read S.Skip arg1*8
""" + "".join(f"ignore {name}\n" for name in (
    "errorf failed wrap logged S.Flush F.Check F.CheckCopy errors.Join errors.Is os.NewSyscallError".split()))

SOURCE = """package main
import ("errors"; "fmt"; "io"; "io/fs"; "math"; "os")
var ErrBad, _ = errors.New("bad"), math.Pi
type S struct { buf []byte; at int }
func (s *S) Put8(v uint8) { s.buf = append(s.buf, v) }
func (s *S) Put16(v uint16) { s.buf = append(s.buf, byte(v>>8), byte(v)) }
func (s *S) Put64(v uint64) { for i := range 8 { s.Put8(byte(v >> (56 - 8*i))) } }
func (s *S) PutBytes(d []byte) { s.buf = append(s.buf, d...) }
func (s *S) Pad(n int) { for range n { s.Put8(1) } }
func (s *S) Get8() uint8 { s.at++; return s.buf[s.at-1] }
func (s *S) Get16() uint16 { return uint16(s.Get8())<<8 | uint16(s.Get8()) }
func (s *S) Get64() (v uint64) { for range 8 { v = v<<8 | uint64(s.Get8()) }; return }
func (s *S) GetBytes(n int) []byte { d := make([]byte, n); s.Fill(d); return d }
func (s *S) Fill(d []byte) { for i := range d { d[i] = s.Get8() } }
func (s *S) Skip(n int) { s.at += n }
type F struct {
	Version, Revision, A, B uint8; Data, More []byte; Marks [9]uint8
	Byte uint8; Word uint16; Long uint32; Real float32
	On bool; Name string; Tag [2]byte; Spec Spec; Next *Spec
}
func counting(from, n int) (d []byte) { for i := range n { d = append(d, byte(from+i)) }; return }

// A record survives if all its bytes are read, and what was read is written as the same bytes. The
// field that "kept" picks also has to come back as it was.
func survives(put, get func(*S, *F) error, kept func(*F) any, version uint8) bool {
	defer func() { recover() }()
	sent := F{Version: version, Revision: version, A: 7, B: 5, Data: counting(10, 300), More: counting(100, 20),
		Byte: math.MaxUint8, Word: math.MaxUint16, Long: math.MaxUint32, Real: 1536}
	var s, again S
	var got F
	return put(&s, &sent) == nil && get(&s, &got) == nil && s.at == len(s.buf) &&
		put(&again, &got) == nil && string(again.buf) == string(s.buf) && kept(&got) == kept(&sent)
}
func try(put, get func(*S, *F) error, kept func(*F) any) {
	for version := range uint8(3) { fmt.Println(survives(put, get, kept, version+1)) }
}
"""

Pair = collections.namedtuple("Pair", "family must_tell writer reader kept", defaults=["nil"])
pairs, declarations = [], []


def family(needs="", must_tell=False):
    """Adds the bodies of writers and readers that a function yields. `needs` is Go that they use."""
    declarations.append(needs)
    return lambda bodies: pairs.extend(Pair(bodies.__name__, must_tell, *each) for each in bodies())


@family("""
var newest uint8 = 2
var isOld, known, mask = [5]bool{1: true}, map[uint8]bool{1: true, 2: true}, 0b110
var limits = &struct{ oldest uint8; names []string }{2, []string{"", "one"}}
func has(v uint8) bool { _, ok := known[v]; return ok }
""")
def version_checks():
    tests = ["v > 2", "v+1 == 2", "v > newest", "v+1 > newest", "isOld[v]", "isOld[v-1]",
             "known[v]", "has(v)", "v < limits.oldest", "int(v) >= len(limits.names)", "mask&(1<<v) == 0", "v%2 == 0",
             "v>>1 != 0", "v-2 > 9", "float64(v) > 1.5", "max(v, 2) != 2", "math.Sqrt(float64(v)) > 1",
             'fmt.Sprintf("%d", v) == "2"', 'string(rune(48+v)) == "2"', "[]bool{true, false}[v&1]", '"0110"[v] == 48']
    # A check on the record isn't compared, so each of these leaves it to the version.
    mixed = [shape.format(*rng.sample(tests, 2)) for _ in range(8) for shape in (
        "!({})", "{} && {}", "{} || {}", "!({} || {})", "{} || f.A > 99", "!(f.A < 99 && {})")]
    for test in tests + mixed:
        check = rng.choice(["if ({}) {{ return ErrBad }}", "bad := {}; if bad {{ panic(0) }}",
                            "switch {{ case !({}): default: return ErrBad }}"]).format(test)
        yield "s.Put8(f.A); s.Put8(f.Version)", "f.A = s.Get8(); v := s.Get8(); " + rng.choice([
            f"f.Version = v; {check}", f"{check}; f.Version = v"])
        yield f"v := f.Version; {check}; s.Put8(v)", "f.Version = s.Get8()"


ERROR_TYPES = ["*Pointed", "Plain", "Several", "Keyed", "Code", "Flag", "Two", "Hook"]


@family("""
type (Pointed struct{}; Plain struct{}; Several []error; Keyed map[int]error; Code int; Flag bool; Two [2]int; Hook func())
func zero[T any]() (value T) { return }
func both[T error]() (n int, value T) { return }
func passed[T error]() (int, error) { return both[T]() }
func isSet(value any) bool { return value != nil }
""" + "".join(f'func ({name}) Error() string {{ return "" }}\nfunc new{name.strip("*")}() (e {name}) {{ return }}\n'
              for name in ERROR_TYPES))
def zero_errors():
    uses = ["return e", "var err error = e; return err", "var err error; err = e; if err != nil { return ErrBad }",
            "if isSet(e) { return ErrBad }", "return struct{ err error }{e}.err", "return []error{e}[0]",
            "return error(e)", "_ = e; _, err := passed[TYPE](); return err"]
    for name, use in itertools.product(ERROR_TYPES + ["error"], uses):
        starts = ["var e TYPE", "e := *new(TYPE)", "var box struct{ e TYPE }; e := box.e", "e := zero[TYPE]()"]
        starts += [f"e := new{name.strip('*')}()"] * (name != "error")
        starts += ["var e TYPE = nil"] * (name in ("*Pointed", "Several", "Keyed", "Hook", "error"))
        for start in starts:
            yield "s.Put8(f.A)", f"f.A = s.Get8(); {start}; {use}".replace("TYPE", name)


@family("""
type (Shown F; Failed F; Coded F; Formed F; Unit uint8)
func (f *Shown) String() string { f.A++; return "" }
func (f *Failed) Error() string { f.A++; return "" }
func (f *Coded) GoString() string { f.A++; return "" }
func (f *Formed) Format(fmt.State, rune) { f.A++ }
func (u Unit) String() string { u++; return "" }
""")
def formatting():
    values = ["X", "any(X)", "[]any{X}", "[]*TYPE{X}", "[1]*TYPE{X}", "struct{ *TYPE }{X}", "&struct{ In *TYPE }{X}"]
    for name, value, call in itertools.product(["Shown", "Failed", "Coded", "Formed", "F"], values, ["Sprintf", "Errorf"]):
        value = value.replace("X", "(*TYPE)(f)").replace("TYPE", name)
        yield "s.Put8(f.A)", f'f.A = s.Get8(); _ = fmt.{call}("%v %#[1]v %v", {value}, Unit(f.A))'


@family()
def shared_buffers():
    buffers = ["t", "t[:0]", "a[:0]", "[]byte(nil)", "[]byte{}", "f.Data[:0]"]
    fills = ["X = append(B, s.GetBytes(N)...)", "X = B; for range N { X = append(X, s.Get8()) }",
             "X = append(B, make([]byte, N)...); s.Fill(X)", "X = s.GetBytes(N)", "s.Fill(a[:N]); X = a[:N]",
             "X = make([]byte, N); copy(X, append(B, s.GetBytes(N)...))"]
    strays = ["", "", "", "_ = append(B, 9)", '_ = append(B, "x"...)', "_ = append(f.More[:1], 9)",
              "for range 9 { _ = append(B, 9) }", "u := B; for range 9 { u = append(u, 9) }"]
    for _ in range(300):
        size = rng.choice(["2", "12"])
        steps = [rng.choice(fills).replace("X", place) for place in ("f.Data", "f.More")] + [rng.choice(strays)]
        steps = [re.sub(r"\bB\b", rng.choice(buffers), step).replace("N", size) for step in steps]
        puts = [f"for i := range {size} {{ s.Put8({place}[i]) }}" if "Get8" in step else f"s.PutBytes({place}[:{size}])"
                for place, step in zip(("f.Data", "f.More"), steps)]
        yield "; ".join(puts), "; ".join(["var a [64]byte; t := make([]byte, 0, 64); _, _ = a, t"] + steps)


@family()
def short_lists():
    for rounds, length in itertools.product(["f.A", "3", "12"], ["f.A", "f.B", "f.A-1", "0, f.A", "0", "2", "3", "11", "12"]):
        # A list of a fixed length may be long enough for a count from the record, as an array may.
        if rounds != "f.A" or length not in ("2", "3"):
            yield (f"s.Put8(f.A); s.Put8(f.B); for i := range {rounds} {{ s.Put8(f.Data[i]) }}",
                   f"f.A = s.Get8(); f.B = s.Get8(); f.Data = make([]byte, {length}); "
                   f"for i := range {rounds} {{ f.Data[i] = s.Get8() }}")


@family()
def narrowed_counts():
    uses = [("s.PutBytes(f.Data)", "f.Data = s.GetBytes(n)"), ("s.PutBytes(f.Data[:len(f.Data)])", "f.Data = s.GetBytes(n)")]
    uses += [(f"for {head} {{ s.Put8(f.Data[i]) }}", "for range n { f.Data = append(f.Data, s.Get8()) }")
             for head in ("i := range f.Data", "i := range len(f.Data)", "i := 0; i < len(f.Data); i++", "i := range early")]
    for (put, get), written, read in itertools.product(uses, *[["uint8", "uint16", "int32"]] * 2):
        yield (f"early := make([]bool, len(f.Data)); _ = early; s.Put16(uint16({written}(len(f.Data)))); {put}",
               f"n := int({read}(s.Get16())); {get}")


@family("""
func (s *S) GetFlag() bool { return s.Get8() != 0 }
func (s *S) GetOne() []byte { return s.GetBytes(1) }
func (s *S) GetBox() (box struct{ In uint8 }) { box.In = s.Get8(); return }
func has7(d []byte) bool { for _, b := range d { if b != 7 { panic(0) } }; return true }
func widen[T uint8 | uint16](v T) int { return int(v) }
""")
def discarded_values():
    of_bytes = ["m[0] != 7", "m[f.A-7] != 7", 'string(m[:1]) != "x"', "has7(m[:]) == false", "[1]byte(m[:])[0] != 7"]
    tests = {
        "m := s.Get8()": ["m != 7", "m&1 == 1", "known[m]", 'string(rune(m)) != "x"', "widen(m) != 7", "len(make([]byte, m+1)) > 1"],
        "m := s.GetFlag()": ["m", "!!m", "m == true", "m || f.A > 99", "f.A < 99 && m"],
        "m := s.GetBytes(1)": of_bytes, "var m [1]byte; s.Fill(m[:])": of_bytes + ["m != [1]byte{7}"],
        "m := s.GetOne()": of_bytes + ["len(m) > 0"], "m := s.GetBox()": ["m.In != 7"],
    }
    for get, uses in tests.items():
        for test, shape in itertools.product(uses + ["false"], ["_ = m; CHECK", "CHECK; _ = m"]):
            yield "s.Put8(f.A); s.Pad(1)", f"f.A = s.Get8(); {get}; " + shape.replace("CHECK", f"if ({test}) {{ return ErrBad }}")


# What one side of a branch can make for itself: a type, how it's made, and whether x then shows a failure.
MADE_IN_A_BRANCH = [
    ("error", "err", "x != nil"), ("bool", "err != nil", "x"), ("any", "err", "x != nil"), ("*error", "&err", "*x != nil"),
    ("[1]error", "[1]error{err}", "x[0] != nil"), ("[]error", "[]error{err}", "x[0] != nil"),
    ("struct{ e error }", "struct{ e error }{err}", "x.e != nil"), ("uint8", "s.Get8()", "x == 0")]


@family("func valid(n uint8) error { if n > 99 { return ErrBad }; return nil }\n" + "".join(
    f"func either{at}(s *S, f *F) {name} {{ if f.A > 9 SIDE else SIDE }}\n".replace(
        "SIDE", f"{{ err := valid(f.A); if err != nil {{ panic(0) }}; return {value} }}")
    for at, (name, value, _) in enumerate(MADE_IN_A_BRANCH)))
def results_of_both_sides():
    for at, (_, _, has_failed) in enumerate(MADE_IN_A_BRANCH):
        for sign in ("", "!"):
            yield "s.Put8(f.A)", f"f.A = s.Get8(); if x := either{at}(s, f); {sign}({has_failed}) {{ return ErrBad }}"


@family()
def empty_fields():
    puts = ["s.Pad(n)", "s.PutBytes(make([]byte, n))"]
    gets = ["s.Skip(n)", "s.GetBytes(n)", "_ = s.GetBytes(n)"]
    guards = ["{}", "if n > 0 {{ {} }}", "if n > 1 {{ {} }}"]
    for put, get, put_if, get_if in itertools.product(puts, gets, guards, guards):
        yield (f"s.Put8(f.Version); n := int(f.Version) - 1; {put_if.format(put)}; s.Put8(f.A)",
               f"f.Version = s.Get8(); n := int(f.Version) - 1; {get_if.format(get)}; f.A = s.Get8()")


@family("func takes(version uint8) {}\nfunc checks(version uint8) { if version > 3 { panic(0) } }\n")
def version_fields():
    holds = ["takes(X)", "checks(X)", "version := X; _ = version"]
    for put, get in itertools.product(holds, holds):
        for places in (["Revision"], ["A"], ["A", "Revision"], ["Version"]):
            yield ("s.Put8(f.Revision); " + put.replace("X", "f.Revision"),
                   f"v := s.Get8(); {get.replace('X', 'v')}; " + "; ".join(f"f.{place} = v" for place in places))


@family()
def checked_fields():
    for around, place, value in (("{}", "f.A", 7), ("for i := range 9 {{ {} }}", "f.Marks[i]", 0)):
        for shape, offset, wrong_by in itertools.product(["{0}; {1}", "{1}; {0}"], ["", " + 1"], [0, 1]):
            # What's scaled isn't compared, but it mustn't be said to differ either.
            if not (offset and wrong_by):
                put = shape.format(f"if {place} != {value} {{ return ErrBad }}", f"s.Put8({place}{offset})")
                get = (f"v := s.Get8(); {place} = v{offset.replace('+', '-')}; "
                       f"if v != {value + wrong_by}{offset} {{ return ErrBad }}")
                yield around.format(put), around.format(get)


@family()
def readers_for_one_version():
    puts = ["s.Put8(f.Version)", "s.Put8(2)", "s.Put8(f.A)"]
    for only, other in itertools.product([2, 3], ["false", "v > 2", "v > newest"]):
        gets = [f"v := s.Get8(); if {other} || v != {only} {{ return ErrBad }}; f.Version = {only}",
                "if s.Get8() != 2 { return ErrBad }", "f.A = s.Get8()"]
        yield from itertools.product(*(map("; ".join, itertools.permutations(side)) for side in (puts, gets)))


@family()
def loops_that_end_early():
    heads = ["for i := range f.A {"] + [f"for i := 0; i < 20; i++ {{ {leave};" for leave in (
        "if i >= int(f.A) { break }", "if i == 7 { return nil }", "if i < 7 { } else { break }", "if i > 7 { break }",
        "switch { case i == int(f.A): return nil }", "for i == 7 { return nil }", "if i >= int(f.A) { continue }")]
    for put, get in itertools.product(heads, heads):
        yield (f"s.Put8(f.A); {put} s.Put8(f.Data[i]) }}",
               f"f.A = s.Get8(); {get} _ = i; f.Data = append(f.Data, s.Get8()) }}")


@family("func getOne(s *S, f *F, i int) { if i >= int(f.A) { return }; f.Marks[i] = s.Get8() }\n")
def loops_that_skip_rounds():
    for get in ("for i := range f.A { f.Marks[i] = s.Get8() }", "for i := range 9 { getOne(s, f, i) }",
                "for i := range 9 { if i < int(f.A) { f.Marks[i] = s.Get8() } }"):
        yield "s.Put8(f.A); for i := range f.A { s.Put8(f.Marks[i]) }", f"f.A = s.Get8(); {get}"


@family(must_tell=True)
def shifted_parts():
    sizes = (8, 16, 32, 64)
    fields = zip(("f.Byte", "f.Word", "f.Long"), sizes)
    for (place, size), inner, outer, shift in itertools.product(fields, sizes, sizes, (1, 4, 8, 9, 16, 33)):
        if inner >= size and shift < min(inner, outer):
            start = rng.choice(["v := {} << {}", "v := {}; v <<= {}", "v := {}<<{} | 1"]).format(f"uint{inner}({place})", shift)
            taken = f"{place} & {2 ** min(size, 64 - shift) - 1}"  # The reader's part ends with the word.
            yield f"{start}; s.Put64(uint64(uint{outer}(v)))", f"{place} = uint{size}(s.Get64() >> {shift})", taken


@family("""
func (s *S) PutReal(v float64) { s.Put64(math.Float64bits(v)) }
func (s *S) GetReal() float64 { return math.Float64frombits(s.Get64()) }
func (s *S) FillReal(v *float64) { *v = s.GetReal() }
""", must_tell=True)
def float_encodings():
    puts = ["uint32(X)", "uint32(math.Round(float64(X)))", "math.Float32bits(X)", "math.Float64bits(float64(X))",
            "uint32(math.Float32frombits(math.Float32bits(X)))"]
    gets = ["float32(V)", "math.Float32frombits(uint32(V))", "float32(math.Float64frombits(V))",
            "float32(math.Float32bits(float32(V)))", "float32(math.Float64bits(math.Float64frombits(V)))"]
    whole = ([f"s.Put64(uint64({put}))" for put in puts] + ["s.PutReal(float64(X))"],
             [f"v := s.Get64(); x := {get.replace('V', 'v')}" for get in gets]
             + ["x := s.GetReal()", "var x float64; s.FillReal(&x)", "x := math.Float64bits(s.GetReal())"])
    packed = ([f"s.Put64(uint64({put})<<8 | uint64(f.A))" for put in puts if "64bits" not in put],
              [f"v := s.Get64(); f.A = uint8(v); x := {get.replace('V', 'v >> 8')}" for get in gets])
    for sides, (scaled, unscaled) in itertools.product((whole, packed), (("f.Real", "x"), ("f.Real*4", "x/4"))):
        for put, get in itertools.product(*sides):
            yield put.replace("X", scaled), f"{get}; f.Real = float32({unscaled})", "f.Real"


def each_against_each(kind, values, more=[]):
    """Version 1 has one of the values and the others another, and a check compares that with a third."""
    tests = ["if x == OTHER { return ErrBad }", "if OTHER != x { panic(0) }", "switch x { case OTHER: default: return ErrBad }"]
    for later, other in itertools.product(values + more, values):
        check = (f"var x {kind} = {rng.choice(values)}; if f.Version > 1 {{ x = {later} }}; "
                 + rng.choice(tests).replace("OTHER", f"({other})"))
        yield rng.choice([(f"s.Put8(f.Version); {check}", "f.Version = s.Get8()"),
                          ("s.Put8(f.Version)", f"f.Version = s.Get8(); {check}")])


@family("""
var ErrOther, ErrEnd = fmt.Errorf("other: %w", ErrBad), io.EOF
func same(err error) error { return err }
type Spec struct { Size int; Name string; On bool; Scale float32; Sizes [2]uint8; Next *Spec }
""", must_tell=True)
def compared_values():
    yield from each_against_each("error", [
        "nil", "ErrBad", "same(ErrBad)", "ErrOther", "ErrEnd", "io.EOF"], more=['fmt.Errorf("%w", ErrBad)'])
    yield from each_against_each("Spec", ["Spec{%s}" % members for members in (
        "", "Size: 0, Next: nil", "Size: 2", "Size: int(f.Version)", 'Name: ""', 'Name: "a"', 'Name: "b"', "On: false",
        "On: true", "Scale: 0", "Scale: 0.5", "Sizes: [2]uint8{0}", "Sizes: [2]uint8{0, 1}", "Next: &Spec{}")])


@family("var ErrAlias, ErrOne, ErrUno, ErrPlain error = ErrBad, Code(1), Code(1), Plain{}\n")
def values_that_may_be_equal():
    yield from each_against_each("error", [
        "nil", "ErrBad", "ErrAlias", "ErrOne", "ErrUno", "Code(1)", "same(Code(1))", "ErrPlain", "Plain{}",
        "(*Pointed)(nil)", "os.ErrNotExist", "fs.ErrNotExist", 'fmt.Errorf("%w", ErrBad)'])
    yield from each_against_each("any", ["nil", "Spec{}", "Plain{}", "Two{}", "[2]int{}", "Spec{Size: mask}", '""', "0.0"])
    yield from each_against_each("[1]any", ["[1]any{%s}" % item for item in ("", "0", "false", '""', "Plain{}", "(*Spec)(nil)")])
    yield from each_against_each("string", ['""', '"a"', '"ab"[:1]', "string([]byte{97})", "string(make([]byte, 1))", r'"\x00"'])


@family("func (f F) isSet() bool { return f.B != 0 }\n", must_tell=True)
def checks_before_reading():
    tests = ["f.Version != 1", "f.B < 1 || f.B > 9", "int(f.B)+1 < 2", "f.B&1 == 0", "f.B != f.Byte", "f.A >= f.B", "f.isSet()",
             "f.On", "f.Real <= 0", "f.Real < 0.5", "f.Real > -1.5", 'f.Name != "FDR"', "len(f.Name) < 3", "f.Data == nil",
             "len(f.Data) == 0", "f.Data[0] == 1", "f.Tag[1] == 0", "f.Tag != [2]byte{1, 2}", 'string(f.Tag[:]) != "AB"',
             "f.Spec == Spec{}", "Spec{Size: int(f.B)} == Spec{}", "f.Next == nil", "f.Next.On", "int(f.A) > f.Next.Size",
             "f.Next != nil && f.Next.On", "float64(f.Real)*2 < 0.5", "int(f.Real) == 0"]
    # The record that's sent has an A of 7.
    tests = tests + [f"!({test})" for test in tests] + ["f.A > 99 && f.Next.On", "f.A > 99 && f.B == 0"]
    for test, check in itertools.product(tests, ["if (TEST) { return ErrBad }", "if bad := (TEST); !bad {} else { panic(0) }"]):
        yield ("s.Put8(f.A); s.Put8(f.Version); s.Put8(f.B)",
               f"f.A = s.Get8(); {check.replace('TEST', test)}; f.Version = s.Get8(); f.B = s.Get8()")
    for test in ("f.Marks[i] == 0", "f.Marks[i] > 9"):
        yield ("for i := range 9 { s.Put8(f.Marks[i]) }",
               f"for i := range 9 {{ if {test} {{ return ErrBad }}; f.Marks[i] = s.Get8() }}")


@family()
def unclear_checks_before_reading():
    for test in ("f.B < newest", "!known[f.B]", "f.B%2 == 0", "float32(f.B) < 0.5", "f.B > 0 && f.B < newest"):
        yield "s.Put8(f.B)", f"if {test} {{ return ErrBad }}; f.B = s.Get8()"


def with_check_in_loop(test, counts):
    """The loop has 6, 9 or 12 rounds by the version, or 7 by the record. k and last follow its counter."""
    start = "k, last, odd, sizes := 0, 0, false, [12]int{0, 0, 0, 0, 0, 0, 0, 0, 1, 0, 0, 2}; _, _, _, _ = k, last, odd, sizes"
    for count, shape in itertools.product(counts, ["for i := 0; i < COUNT; i++ { CHECK; ROUND }", "for i := range COUNT { ROUND; CHECK }"]
                                          + ["for i := range COUNT { ROUND }; CHECK"] * (not re.search(r"\bi\b", test))):
        loop = f"{start}; " + shape.replace("COUNT", count).replace("ROUND", "STEP; k++; last = i; odd = !odd")
        put = "s.Put8(f.Version); s.Put8(f.A); " + loop.replace("STEP", "s.Put8(f.Data[i])")
        get = "f.Version = s.Get8(); f.A = s.Get8(); " + loop.replace("STEP", "f.Data = append(f.Data, s.Get8())")
        check = f"if {test} {{ return ErrBad }}"
        if "len(" not in test:  # To the writer, that's a range check.
            yield put.replace("CHECK", check), get.replace("CHECK", "")
        if "f.Data[" not in test:
            yield put.replace("CHECK", ""), get.replace("CHECK", check)


@family()
def checks_on_counters():
    for test in ("i >= 8", "i == 10", "!(9 > i)", "i+1 > 9", "uint8(i) > 8", "i%11 == 10", "i>>3 != 0", "float32(i) > 8.5",
                 "i > 7+int(f.Version)", "i > 9 || f.A > 99", "sizes[i] > 1", "sizes[11-i] > 2", "k > 9", "last > 9", "odd && k > 9",
                 "len(f.Data) > 9"):
        yield from with_check_in_loop(test, ["3 + 3*int(f.Version)", "int(f.A)"])


@family(must_tell=True)
def harmless_checks_on_counters():
    for test in ("i >= 12", "i < 0", "i == 20", "i >= len(sizes)", "i > 0 && f.Data[i-1] == 0", "f.Data[k/2] == 0", "i > 3 && f.A > 99"):
        yield from with_check_in_loop(test, ["3 + 3*int(f.Version)"])
    for test in ("i >= 8", "k > 9", "sizes[i] > 1", "len(f.Data) > 9"):
        yield from with_check_in_loop(test, ["int(f.A)"])


def ways_to_return(error):
    """Each is a reader's ending that returns the error in versions 2 and 3."""
    inner = f"inner{len(declarations)}"
    declarations.append(f"func {inner}(s *S, f *F) error {{ if f.Version > 1 {{ return {error} }}; return nil }}\n")
    return [way.replace("ERROR", error).replace("INNER", f"{inner}(s, f)") for way in (
        "if f.Version > 1 { return ERROR }", "switch f.Version { case 1: default: return wrap(ERROR) }",
        "var err error; if f.Version > 1 { err = ERROR }; return err",
        "var err error; if f.Version > 1 { err = ERROR }; if err == io.EOF { return nil }; return err",
        "var err error; if f.Version > 1 { err = ERROR }; if f.A > 99 { if err != nil { return err } }; return err",
        "var err error; for range 9 { if f.Version > 1 { err = ERROR } }; return err",
        "return INNER", "return wrap(INNER)", "if err := INNER; err != nil { return err }",
        "if err := INNER; err != nil { return wrap(err) }")]


def on_each_side(endings):
    put, get = "s.Put8(f.Version); s.Put8(f.A)", "f.Version = s.Get8(); f.A = s.Get8()"
    return [pair for ending in endings for pair in ((f"{put}; {ending}", get), (put, f"{get}; {ending}"))]


@family("""
func errorf(format string, values ...any) error { return fmt.Errorf(format, values...) }
func failed() error { return ErrBad }
func wrap(err error) error { if err == nil { return nil }; return fmt.Errorf("record: %w", err) }
func logged(...any) error { return nil }
func (s *S) Flush() error { return nil }
func (f *F) Check() error { return nil }
func (f F) CheckCopy() error { return nil }
""")
def errors_from_ignored_calls():
    for error in ("failed()", 'errorf("%d", f.Version)', 'errorf("%d", f.A)', 'errorf("%p", &f.A)', 'errorf("%d", s.at)',
                  'errorf("%v", s.buf)', 'errorf("%v", nil)', 'errorf("%v", F{})', 'errorf("%v", new(S))', 'errorf("%v", f.Spec)',
                  "wrap(ErrBad)", "same(failed())", 'os.NewSyscallError(fmt.Sprintf("%d", f.A), ErrBad)'):
        yield from on_each_side(ways_to_return(error))
    yield from on_each_side(["var err error; if f.Version > 1 { err = ErrBad }; " + check for check in (
        "if errors.Is(err, ErrBad) { return err }", "if err = errors.Join(err); err != nil { return ErrBad }")])


@family(must_tell=True)
def ignored_calls_that_succeed():
    for error in ("s.Flush()", "wrap(nil)", "wrap(s.Flush())", "f.Check()", "f.CheckCopy()", "logged(1, f)", "logged(s)"):
        yield from on_each_side(ways_to_return(error))
    yield from on_each_side([
        "logged(f.Version)", "if err := logged(f.A); err != nil { return err }",
        "err := logged(); if err != nil { return err }; return err", "err := logged(); if nil == err { return wrap(err) }; return err",
        "var err error; for i := range 9 { if err = logged(i); err != nil { break } }; return err",
        "var err error; for range 9 { if err == nil { err = logged() } }; if err != nil { return err }",
        "if errors.Is(s.Flush(), io.EOF) { return ErrBad }"])


# Each reads END bytes into the list L, and is given with the writer that it's meant for.
FILLS = [("s.PutBytes(f.Data[:END])", fill) for fill in ("s.Fill(L[:END])", "copy(L[:END], s.GetBytes(int(END)))")] + [
    ("for i := range END { s.Put8(f.Data[i]) }", "for i := range END { L[:END][i] = s.Get8() }")]


def filled(end, put, get):
    """`end` is 2 to 4, 5 to 15, or the record's 7. Those bytes of Data have to come back."""
    return (f"s.Put8(f.Version); s.Put8(f.A); {put}".replace("END", end),
            f"f.Version = s.Get8(); f.A = s.Get8(); {get}".replace("END", end), f"string(f.Data[:{end}][:min(len(f.Data), int({end}))])")


ENDS = ["f.Version+1", "5*f.Version", "f.A"]


@family()
def sliced_lists():
    sizes = ["0", "0, END", "END", "0, END-1", "END-1, END", "1, END", "1, max(END, 1)",
             "0, 10", "3, 20", "10", "END, 10", "0, int(f.Version)-2+64*int(f.Version/2)"]
    shapes = ["f.Data = MAKE; FILL f.Data", "t := MAKE; FILL t; f.Data = t", "t := MAKE; FILL t; f.Data = []byte(string(t))",
              "t := MAKE; FILL t; f.Data = append(f.Data, t...)", "t := MAKE; FILL t; f.Data = make([]byte, len(t)); copy(f.Data, t)",
              "t := MAKE; f.Data = t[:1]; FILL t", "t := MAKE; f.Data = t[:END]; FILL f.Data"]
    for end, size, shape in itertools.product(ENDS, sizes, shapes):
        put, fill = rng.choice(FILLS)
        get = re.sub(r"FILL ([\w.]+)", lambda found: fill.replace("L", found[1]), shape)
        yield filled(end, put, get.replace("MAKE", f"make([]byte, {size})"))

    lists = ["var t [3]byte", "t := new([3]byte)", "t := f.Marks[:1]", "t := []byte{1, 2, 3}", 't := "abc"', "var t []byte",
             "t := f.Tag[:1]", "t := string(make([]byte, 9))[:3]"]
    for start, end in itertools.product(lists, ENDS[:2] + ["int(f.Version)-2"]):
        yield from on_each_side([f"{start}; _ = t[:{end}]", f"{start}; _ = t[{end}]"])
    yield from on_each_side(["for i := range 9 + f.Version { _ = f.Marks[:i] }"])
    yield "s.Put8(f.A)", "f.A = s.Get8(); f.Data = f.Data[:f.A]"
    yield filled("2", "s.Put8(f.Data[0]); s.Put8(f.Data[1])", "f.Data = make([]byte, 0, 2); _ = append(f.Data, s.Get8(), s.Get8())")


@family(must_tell=True)
def lists_with_room():
    starts = [f"t := make([]byte, {size})" for size in ("END", "0, END", "0, 20", "1, 20", "0, int(END)+4", "0, 2*int(END)")]
    starts += ["var t [20]byte", "var a [20]byte; t := a[:0]", "t := make([]byte, END)[:0]",
               "n := END + 8; t := make([]byte, 0, n)"]
    for end, start, (put, fill) in itertools.product(ENDS, starts, FILLS):
        yield filled(end, put, f"{start}; f.Data = t[:END]; {fill.replace('L', 'f.Data')}")
    for size in ("math.MaxUint8", "max(END, 8)"):
        yield filled("f.A", FILLS[0][0], f"f.Data = make([]byte, 0, {size})[:END]; s.Fill(f.Data)")


@family()
def numbers_that_the_version_chooses():
    uses = ["_ = f.A / n", "_ = f.A % n", "_ = 8 / n", "_ = newest % n", "a := f.A; a %= n", "_ = float32(f.A) / float32(n)",
            "if cap(make([]byte, 0, n)) < 1 { return ErrBad }", "if n+4 > uint8(cap(f.Tag[:1])) { return ErrBad }"]
    yield from on_each_side(f"var n uint8; if f.Version == 1 {{ n = 5 }}; {use}" for use in uses)


functions = [f"func {name}{at}(s *S, f *F) error {{ {body}\nreturn nil }}\n"
             for at, pair in enumerate(pairs) for name, body in (("Put", pair.writer), ("Get", pair.reader))]
tries = "".join(f"try(Put{at}, Get{at}, func(f *F) any {{ return {pair.kept} }})\n" for at, pair in enumerate(pairs))
table = TABLE + "".join(f"pair Put{at} Get{at}\n" for at in range(len(pairs)))
real, said = run_both({"a.go": SOURCE + "".join(declarations + functions) + f"func main() {{\n{tries}}}\n"}, table)
headlines = [line for line in said.stdout.splitlines() if line.startswith("Version ")]
assert len(headlines) == len(pairs) * len(VERSIONS), f"the command exited with {said.returncode}"

tallies, wrong = collections.defaultdict(collections.Counter), []
for (pair, _), survives, headline in zip(itertools.product(pairs, VERSIONS), real.split(), headlines, strict=True):
    verdict = "agreed" if "the layouts match" in headline else "unclear" if "can't tell" in headline else "differed"
    tallies[pair.family][verdict] += 1
    if verdict == {"true": "differed", "false": "agreed"}[survives] or (verdict == "unclear" and pair.must_tell):
        wrong.append(f"{pair.writer} | {pair.reader} | {headline}")

for name, tally in tallies.items():
    print(name, dict(tally))
assert not wrong, f"{len(wrong)} verdicts are wrong, such as\n" + "\n".join(sorted(wrong, key=len)[:30:3])
assert all(tally["agreed"] for tally in tallies.values()), "never being able to tell isn't enough"
