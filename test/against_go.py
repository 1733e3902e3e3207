#!/usr/bin/env python3
"""Checks the command against what Go really does.

It makes random pairs in mixed styles, plants up to three mistakes in each reader, and runs them. A
version's layouts have to match exactly when its records survive the round trip. Both sides' offsets
and the first difference have to be where they really were, and each swap has to be marked.
Arguments: [SEED [PAIRS]].
"""
import collections
import copy
import itertools
import json
import os
import random
import re
import subprocess
import sys

VERSIONS = (1, 2, 3)
SEED = int(sys.argv[1]) if len(sys.argv) > 1 else 1
PAIRS = int(sys.argv[2]) if len(sys.argv) > 2 else 200
rng = random.Random(SEED)
serial = itertools.count()

TABLE = """versions 1 2 3
version-in version
write S.PutBig arg2 big
write S.PutLittle arg2 little
write S.PutBytes bytes
read S.GetBig arg1 big
read S.GetLittle arg1 little
read S.GetBytes arg1*8
"""

# The stream keeps one bit in each byte, and gives zeros once they've run out.
STREAM = """package main
import ("encoding/json"; "errors"; "fmt"; "math/rand"; "os"; "runtime")
var ErrBad = errors.New("bad")
type S struct { buf []byte; at int }
var calls [][3]int // each helper's line, offset and size
func note(at, n int) { _, _, line, _ := runtime.Caller(2); calls = append(calls, [3]int{line, at, n}) }
func (s *S) put(v uint64, n int) { for i := range n { s.buf = append(s.buf, byte(v>>i&1)) } }
func (s *S) get(n int) (v uint64) {
	for i := range n { if s.at < len(s.buf) { v |= uint64(s.buf[s.at]) << i }; s.at++ }
	return
}
func flip(v uint64, n int) (f uint64) { for range n { f, v = f<<1|v&1, v>>1 }; return }
func (s *S) PutLittle(v uint64, n int) { note(len(s.buf), n); s.put(v, n) }
func (s *S) PutBig(v uint64, n int) { note(len(s.buf), n); s.put(flip(v, n), n) }
func (s *S) PutBytes(d []byte) { note(len(s.buf), 8*len(d)); for _, b := range d { s.put(uint64(b), 8) } }
func (s *S) GetLittle(n int) uint64 { note(s.at, n); return s.get(n) }
func (s *S) GetBig(n int) uint64 { note(s.at, n); return flip(s.get(n), n) }
func (s *S) GetBytes(n int) (d []byte) { note(s.at, 8*n); for range n { d = append(d, byte(s.get(8))) }; return }
var random = rand.New(rand.NewSource(1))
func some(bits int) uint64 { return random.Uint64() >> (64 - bits) }
func sizes(calls [][3]int) (all []int) { for _, call := range calls { all = append(all, call[2]) }; return }
func try[T any](fill func(*T, int), put, get func(*S, *T, int) error) {
	for version := 1; version <= 3; version++ {
		survives, lengths := true, map[int]bool{}
		var written [][3]int
		for range 40 {
			var sent, got T
			var w S
			fill(&sent, version)
			calls = [][3]int{}
			put(&w, &sent, version)
			written, calls, lengths[len(w.buf)] = calls, [][3]int{}, true
			func() {
				defer func() { survives = recover() == nil && survives }()
				survives = get(&S{buf: w.buf}, &got, version) == nil && survives
			}()
			survives = survives && fmt.Sprint(sent, sizes(written)) == fmt.Sprint(got, sizes(calls))
		}
		json.NewEncoder(os.Stdout).Encode([]any{survives, lengths, written, calls})
	}
}
"""


def new_parts(depth):
    """A list of a record's parts. `since` is the first version that has the part."""
    parts = []
    for _ in range(rng.randint(2, 5 - depth)):
        kinds = ["number"] * 6 + ["magic", "text"] + ["struct", "array", "list"] * (depth < 2)
        part = dict(kind=rng.choice(kinds), name=f"F{next(serial)}", bits=rng.choice([3, 8, 8, 12, 16, 16, 32]),
                    order=rng.choice(["Big", "Little"]), since=rng.choice([1, 1, 1, 2, 3]) if parts else 1)
        if part["kind"] in ("text", "list"):
            part["bits"] = rng.choice([3, 4])
        if part["kind"] in ("struct", "array", "list"):
            part.update(parts=new_parts(depth + 1), count=rng.choice([2, 9]))
        parts.append(part)
    return parts


def declare(name, parts, out):
    """Declares a record's type, and a function that fills one in at random."""
    fields, fills = [], []
    for part in parts:
        kind, field = part["kind"], part["name"]
        if kind == "magic":
            continue
        if "parts" in part:
            declare(f"T{field}", part["parts"], out)
        fields.append(field + " " + {"number": "uint64", "text": "[]byte", "struct": f"T{field}",
                                     "array": f"[{part.get('count')}]T{field}", "list": f"[]T{field}"}[kind])
        each = f"for i := range f.{field} {{ fillT{field}(&f.{field}[i], version) }}"
        fill = {"number": f"f.{field} = some({part['bits']})",
                "text": f"for range some(2) {{ f.{field} = append(f.{field}, byte(some(8))) }}",
                "struct": f"fillT{field}(&f.{field}, version)", "array": each,
                "list": f"f.{field} = make([]T{field}, some(2)); {each}"}[kind]
        fills.append(f"if version >= {part['since']} {{ {fill} }}")
    out.append(f"type {name} struct {{ {'; '.join(fields)} }}")
    out.append(f"func fill{name}(f *{name}, version int) {{ {'; '.join(fills)} }}")


def function(record, parts, statements, out):
    name = f"do{next(serial)}"
    body = code(parts, "f", statements, out)
    out.append(f"func {name}(s *S, f *{record}, version int) error {{\n{body}\nreturn nil\n}}")
    return name


def code(parts, owner, statements, out):
    lines = []
    for part in parts:
        text, since = statements(part, f"{owner}.{part['name']}", out), part["since"]
        lines.append(text if since == 1 else rng.choice([
            f"if version >= {since} {{\n{text}\n}}", f"if version < {since} {{\n}} else {{\n{text}\n}}",
            f"switch version {{\ncase {', '.join(map(str, range(since, 4)))}:\n{text}\n}}"]))
    return "\n".join(lines)


def inner(part, place, statements, out):
    if rng.random() < 0.5:
        return code(part["parts"], place, statements, out)
    name = function(f"T{part['name']}", part["parts"], statements, out)
    return f"if err := {name}(s, &{place}, version); err != nil {{\nreturn err\n}}"


def label(part):
    """Ends the line of a helper's call. A write and a read belong together if their labels are equal."""
    return f" // {part['name'] if part['kind'] != 'magic' else 'magic'} {part['order']}"


def writes(part, place, out):
    kind, i = part["kind"], f"i{next(serial)}"
    put = lambda value: f"s.Put{part['order']}({value}, {part['bits']}){label(part)}"
    if kind in ("number", "magic"):
        return put(place if kind == "number" else 6)
    if kind == "struct":
        return inner(part, place, writes, out)
    count = "" if kind == "array" else f"if len({place}) > 7 {{ return ErrBad }}\n{put(f'uint64(len({place}))')}\n"
    if kind == "text":
        return f"{count}s.PutBytes({place}) // bytes"
    head, item = rng.choice([(f"for {i} := range {place} {{ _ = {i}", f"{place}[{i}]"),
                             (f"for {i} := 0; {i} < len({place}); {i}++ {{", f"{place}[{i}]"),
                             (f"for _, {i} := range {place} {{ _ = {i}", i)])
    return f"{count}{head}\n{inner(part, item, writes, out)}\n}}"


def reads(part, place, out):
    kind, i, item = part["kind"], f"i{next(serial)}", f"T{part['name']}"
    get, end = f"s.Get{part['order']}({part['bits']})", label(part)
    if kind == "number":
        return rng.choice([f"{place} = {get}{end}", f"{i} := {get}{end}\n{place} = {i}",
                           f"{i} := &{place}\n*{i} = {get}{end}"])
    if kind == "magic":
        return f"if {get} != 6 {{ return ErrBad }}{end}"
    if kind == "text":
        return f"{place} = s.GetBytes( // bytes\nint({get})){end}"
    if kind == "struct":
        return inner(part, place, reads, out)
    if kind == "list" and rng.random() < 0.5:
        return f"for range {get} {{{end}\nvar {i} {item}\n{inner(part, i, reads, out)}\n{place} = append({place}, {i})\n}}"
    start, over = (f"{place} = make([]{item}, {get}){end}\n", place) if kind == "list" else ("", part["count"])
    return f"{start}for {i} := range {over} {{ _ = {i}\n{inner(part, f'{place}[{i}]', reads, out)}\n}}"


def some_level(parts):
    """These parts, or those of a group somewhere inside them."""
    while (groups := [part for part in parts if "parts" in part]) and rng.random() < 0.5:
        parts = rng.choice(groups)["parts"]
    return parts


def plant_mistake(parts):
    if not parts:
        return
    part, mistake = rng.choice(parts), rng.choice(["swap", "swap", "shuffle", "drop", "size", "order", "since"])
    numbers = [(a, b) for a, b in itertools.combinations(parts, 2)
               if a["kind"] == b["kind"] == "number" and a["bits"] == b["bits"]]
    if mistake == "swap" and numbers:
        a, b = rng.choice(numbers)
        a["name"], b["name"] = b["name"], a["name"]
    elif mistake == "shuffle":
        rng.shuffle(parts)
    elif mistake == "drop":
        parts.remove(part)
    elif mistake == "size":
        part["count" if part["kind"] == "array" else "bits"] += 1
    elif mistake == "order":
        part["order"] = "Big" if part["order"] == "Little" else "Little"
    elif mistake == "since":
        part["since"] = part["since"] % 3 + 1


def in_version(parts, version):
    """Each part that this version has, at any depth, in the stream's order."""
    for part in parts:
        if version >= part["since"]:
            yield part
            yield from in_version(part.get("parts", []), version)


Call = collections.namedtuple("Call", "line bit size")
Row = collections.namedtuple("Row", "sign writer reader")  # The reader's side ends with the marks.


def check_verdict(headline, survives, lengths):
    assert ("the layouts match" in headline) == survives
    if survives:
        assert headline.endswith("their length varies" if len(lengths) > 1 else f"are {min(lengths)} bits long")
    tally["agreed" if survives else "differed"] += 1


def check_offsets(side, cells, calls):
    for cell in cells:
        if found := re.match(r" *(\d+)  .*?  (\d+)(?: big| little)? +pairs.go:(\d+)", cell):
            bit, size, line = map(int, found.groups())
            # A reader that failed a check didn't get any further.
            if side == "writer" or (calls and bit <= calls[-1].bit):
                assert Call(line, bit, size) in calls, f"the {side}'s bit {bit}"
                tally[f"{side}'s offsets"] += 1


def belong_together(put, got):
    return put and got and put.size == got.size and labels[put.line] == labels[got.line]


def check_first_difference(headline, rows, written, read):
    if not (found := re.search(r"the first difference is at bit (\d+)", headline)):
        return
    real = next(((put or got).bit for put, got in itertools.zip_longest(written, read)
                 if not belong_together(put, got)), float("inf"))
    # A wrong count is reported where its group starts, and a label doesn't tell one item from the next.
    row = next(row for row in rows if row.sign == ">")
    is_about_rounds = re.search(r"[{}]|\[\d", row.writer + row.reader)
    assert int(found[1]) <= real if is_about_rounds else int(found[1]) == real, f"it's really at bit {real}"
    tally["first differences"] += 1


def check_swaps(rows, writer_parts, reader_parts):
    written, read = ([part["name"] for part in parts if part["kind"] == "number"]
                     for parts in (writer_parts, reader_parts))
    marked = [row for row in rows if "swapped" in row.reader]
    names_in = lambda cells: set(re.findall(r"F\d+", " ".join(cells)))
    on_both_sides = names_in(row.writer for row in marked) & names_in(row.reader for row in marked)
    for a, b in itertools.combinations([name for name in written if name in read], 2):
        if read.index(a) > read.index(b):
            assert a in on_both_sides or b in on_both_sides, f"{a} and {b} are swapped"
            tally["swaps"] += 1


def check(section, run, writer_parts, reader_parts):
    survives, lengths, written, read = run
    written, read = [Call(*call) for call in written], [Call(*call) for call in read]
    headline, _, *lines = section.splitlines()
    rows = [Row(line[0], *line[1:].split("|")) for line in lines if "|" in line]
    assert "not interpreted" not in section
    check_verdict(headline, survives, lengths)
    check_offsets("writer", [row.writer for row in rows], written)
    check_offsets("reader", [row.reader for row in rows], read)
    check_first_difference(headline, rows, written, read)
    check_swaps(rows, writer_parts, reader_parts)


def save(path, text):
    with open(path, "w") as file:
        file.write(text)


source, tries, table, pairs = ["package main"], [], TABLE, []
for pair in range(PAIRS):
    written = new_parts(0)
    read = copy.deepcopy(written)
    for _ in range(rng.choice([0, 1, 1, 2, 3])):
        plant_mistake(some_level(read))
    declare(f"R{pair}", written, source)
    put, get = function(f"R{pair}", written, writes, source), function(f"R{pair}", read, reads, source)
    table += f"pair {put} {get}\n"
    tries.append(f"try(fillR{pair}, {put}, {get})")
    pairs.append((written, read))

source = "\n".join(source) + "\n"
labels = {number: line.partition(" // ")[2] for number, line in enumerate(source.splitlines(), 1)}
os.mkdir("p")
save("p/stream.go", STREAM + "func main() {\n" + "\n".join(tries) + "\n}\n")
save("p/pairs.go", source)
save("p/go.mod", "module p\ngo 1.23\n")
save("table", table)
real = subprocess.run(["go", "run", "-gcflags=-N -l", "."], cwd="p", stdout=subprocess.PIPE, text=True, check=True)
said = subprocess.run([os.environ["PROGRAM"], "table", "p"], stdout=subprocess.PIPE, text=True)
sections = said.stdout.split("\nVersion ")[1:]
assert len(sections) == PAIRS * len(VERSIONS), said.returncode

tally = collections.Counter()
cases = itertools.product(enumerate(pairs), VERSIONS)
for ((pair, sides), version), run, section in zip(cases, real.stdout.splitlines(), sections, strict=True):
    try:
        check(section, json.loads(run), *(list(in_version(parts, version)) for parts in sides))
    except AssertionError:
        print(f"seed {SEED}, pair {pair}, version {section}", file=sys.stderr)
        raise

print(dict(tally))
least = {"agreed": 1, "differed": 0.5, "writer's offsets": 5, "reader's offsets": 5, "first differences": 0.3, "swaps": 0.3}
assert all(tally[what] > share * PAIRS for what, share in least.items()), "too little was tried"
