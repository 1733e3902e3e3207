#!/usr/bin/env python3
"""Checks the command against what Go really does.

It makes random pairs in mixed styles, plants a mistake in most of the readers, and runs them. A
version's layouts have to match exactly when its records survive the round trip, each offset has to
be where the helper really was, and each planted swap has to be marked. Arguments: [SEED [PAIRS]].
"""
import copy
import itertools
import os
import random
import re
import subprocess
import sys

VERSIONS = (1, 2, 3)
SEED = int(sys.argv[1]) if len(sys.argv) > 1 else 1
PAIRS = int(sys.argv[2]) if len(sys.argv) > 2 else 200
rng = random.Random(SEED)
serial = itertools.count()

TABLE = """versions 1 2 3
version-in version
write S.PutBig arg2 big
write S.PutLittle arg2 little
write S.PutBytes bytes
read S.GetBig arg1 big
read S.GetLittle arg1 little
read S.GetBytes arg1*8
"""

STREAM = """package main
import ("errors"; "fmt"; "math/rand"; "runtime")
var ErrBad = errors.New("bad")
type S struct { bits []uint64; at int; sizes []int; places [][3]int }
func (s *S) note(at, n int) {
	_, _, line, _ := runtime.Caller(2)
	s.sizes, s.places = append(s.sizes, n), append(s.places, [3]int{line, at, n})
}
func (s *S) put(v uint64, n int) { for i := range n { s.bits = append(s.bits, v>>i&1) } }
func (s *S) get(n int) (v uint64) { for i := range n { v |= s.bits[s.at] << i; s.at++ }; return }
func flip(v uint64, n int) (f uint64) { for range n { f, v = f<<1|v&1, v>>1 }; return }
func (s *S) PutLittle(v uint64, n int) { s.note(len(s.bits), n); s.put(v, n) }
func (s *S) PutBig(v uint64, n int) { s.note(len(s.bits), n); s.put(flip(v, n), n) }
func (s *S) PutBytes(d []byte) { s.note(len(s.bits), 8*len(d)); for _, b := range d { s.put(uint64(b), 8) } }
func (s *S) GetLittle(n int) uint64 { s.note(s.at, n); return s.get(n) }
func (s *S) GetBig(n int) uint64 { s.note(s.at, n); return flip(s.get(n), n) }
func (s *S) GetBytes(n int) (d []byte) { s.note(s.at, 8*n); for range n { d = append(d, byte(s.get(8))) }; return }
func some(bits int) uint64 { return rand.Uint64() >> (64 - bits) }
func try[T any](pair int, fill func(*T, int), put, get func(*S, *T, int) error) {
	for version := 1; version <= 3; version++ {
		survives := true
		var w, r S
		for range 40 {
			var sent, got T
			fill(&sent, version)
			w = S{}
			put(&w, &sent, version)
			r = S{bits: w.bits}
			func() {
				defer func() { survives = recover() == nil && survives }()
				survives = get(&r, &got, version) == nil && survives
			}()
			survives = survives && fmt.Sprint(sent, w.sizes) == fmt.Sprint(got, r.sizes)
		}
		fmt.Println(pair, version, survives, w.places)
	}
}
"""


def new_parts(depth):
    """A list of a record's parts. `since` is the first version that has the part."""
    parts = []
    for _ in range(rng.randint(2, 5 - depth)):
        kinds = ["number"] * 6 + ["magic", "text"] + ["struct", "array", "list"] * (depth < 2)
        part = dict(kind=rng.choice(kinds), name=f"F{next(serial)}", bits=rng.choice([3, 8, 8, 12, 16, 16, 32]),
                    order=rng.choice(["Big", "Little"]), since=rng.choice([1, 1, 1, 2, 3]) if parts else 1)
        if part["kind"] in ("text", "list"):
            part["bits"] = rng.choice([3, 4])
        if part["kind"] in ("struct", "array", "list"):
            part.update(parts=new_parts(depth + 1), count=rng.choice([2, 9]))
        parts.append(part)
    return parts


def declare(name, parts, out):
    """Declares a record's type, and a function that fills one in at random."""
    fields, fills = [], []
    for part in parts:
        kind, field = part["kind"], part["name"]
        if kind == "magic":
            continue
        if "parts" in part:
            declare(f"T{field}", part["parts"], out)
        fields.append(field + " " + {"number": "uint64", "text": "[]byte", "struct": f"T{field}",
                                     "array": f"[{part.get('count')}]T{field}", "list": f"[]T{field}"}[kind])
        each = f"for i := range f.{field} {{ fillT{field}(&f.{field}[i], version) }}"
        fill = {"number": f"f.{field} = some({part['bits']})",
                "text": f"for range some(2) {{ f.{field} = append(f.{field}, byte(some(8))) }}",
                "struct": f"fillT{field}(&f.{field}, version)", "array": each,
                "list": f"f.{field} = make([]T{field}, some(2)); {each}"}[kind]
        fills.append(f"if version >= {part['since']} {{ {fill} }}")
    out.append(f"type {name} struct {{ {'; '.join(fields)} }}")
    out.append(f"func fill{name}(f *{name}, version int) {{ {'; '.join(fills)} }}")


def function(record, parts, statements, out):
    name = f"do{next(serial)}"
    body = code(parts, "f", statements, out)
    out.append(f"func {name}(s *S, f *{record}, version int) error {{\n{body}\nreturn nil\n}}")
    return name


def code(parts, owner, statements, out):
    lines = []
    for part in parts:
        text, since = statements(part, f"{owner}.{part['name']}", out), part["since"]
        lines.append(text if since == 1 else rng.choice([
            f"if version >= {since} {{\n{text}\n}}", f"if version < {since} {{\n}} else {{\n{text}\n}}",
            f"switch version {{\ncase {', '.join(map(str, range(since, 4)))}:\n{text}\n}}"]))
    return "\n".join(lines)


def inner(part, place, statements, out):
    if rng.random() < 0.5:
        return code(part["parts"], place, statements, out)
    name = function(f"T{part['name']}", part["parts"], statements, out)
    return f"if err := {name}(s, &{place}, version); err != nil {{\nreturn err\n}}"


def writes(part, place, out):
    kind, i = part["kind"], f"i{next(serial)}"
    put = lambda value: f"s.Put{part['order']}({value}, {part['bits']})"
    if kind in ("number", "magic"):
        return put(place if kind == "number" else 6)
    if kind == "struct":
        return inner(part, place, writes, out)
    count = "" if kind == "array" else f"if len({place}) > 7 {{ return ErrBad }}\n{put(f'uint64(len({place}))')}\n"
    if kind == "text":
        return f"{count}s.PutBytes({place})"
    head, item = rng.choice([(f"for {i} := range {place} {{ _ = {i}", f"{place}[{i}]"),
                             (f"for {i} := 0; {i} < len({place}); {i}++ {{", f"{place}[{i}]"),
                             (f"for _, {i} := range {place} {{ _ = {i}", i)])
    return f"{count}{head}\n{inner(part, item, writes, out)}\n}}"


def reads(part, place, out):
    kind, i, item = part["kind"], f"i{next(serial)}", f"T{part['name']}"
    get = f"s.Get{part['order']}({part['bits']})"
    if kind == "number":
        return rng.choice([f"{place} = {get}", f"{i} := {get}\n{place} = {i}", f"{i} := &{place}\n*{i} = {get}"])
    if kind == "magic":
        return f"if {get} != 6 {{ return ErrBad }}"
    if kind == "text":
        return f"{place} = s.GetBytes(int({get}))"
    if kind == "struct":
        return inner(part, place, reads, out)
    if kind == "list" and rng.random() < 0.5:
        return f"for range {get} {{\nvar {i} {item}\n{inner(part, i, reads, out)}\n{place} = append({place}, {i})\n}}"
    start, over = (f"{place} = make([]{item}, {get})\n", place) if kind == "list" else ("", part["count"])
    return f"{start}for {i} := range {over} {{ _ = {i}\n{inner(part, f'{place}[{i}]', reads, out)}\n}}"


def plant_mistake(parts):
    """Returns the first version that has a swap of two fields of equal width, if it made one."""
    since = 1
    while (groups := [part for part in parts if "parts" in part]) and rng.random() < 0.5:
        group = rng.choice(groups)
        parts, since = group["parts"], max(since, group["since"])
    part, mistake = rng.choice(parts), rng.choice(["none", "swap", "swap", "shuffle", "drop", "size", "order", "since"])
    numbers = [(a, b) for a, b in itertools.combinations(parts, 2)
               if a["kind"] == b["kind"] == "number" and a["bits"] == b["bits"]]
    if mistake == "swap" and numbers:
        a, b = rng.choice(numbers)
        a["name"], b["name"] = b["name"], a["name"]
        return max(since, a["since"], b["since"])
    if mistake == "shuffle":
        rng.shuffle(parts)
    elif mistake == "drop":
        parts.remove(part)
    elif mistake == "size":
        part["count" if part["kind"] == "array" else "bits"] += 1
    elif mistake == "order":
        part["order"] = "Big" if part["order"] == "Little" else "Little"
    elif mistake == "since":
        part["since"] = part["since"] % 3 + 1


def save(path, text):
    with open(path, "w") as file:
        file.write(text)


source, tries, table, swaps = ["package main"], [], TABLE, []
for pair in range(PAIRS):
    written = new_parts(0)
    read = copy.deepcopy(written)
    swaps.append(plant_mistake(read))
    declare(f"R{pair}", written, source)
    put, get = function(f"R{pair}", written, writes, source), function(f"R{pair}", read, reads, source)
    table += f"pair {put} {get}\n"
    tries.append(f"try({pair}, fillR{pair}, {put}, {get})")

os.mkdir("p")
save("p/stream.go", STREAM + "func main() {\n" + "\n".join(tries) + "\n}\n")
save("p/pairs.go", "\n".join(source) + "\n")
save("p/go.mod", "module p\ngo 1.23\n")
save("table", table)
real = subprocess.run(["go", "run", "-gcflags=-N -l", "."], cwd="p", stdout=subprocess.PIPE, text=True, check=True)
said = subprocess.run([os.environ["PROGRAM"], "table", "p"], stdout=subprocess.PIPE, text=True)
sections = said.stdout.split("\nVersion ")[1:]
assert len(sections) == PAIRS * len(VERSIONS), said.returncode

matched = offsets = 0
for run, section in zip(real.stdout.splitlines(), sections, strict=True):
    pair, version, survives, places = run.split(" ", 3)
    context = f"seed {SEED}, pair {pair}, version {section}"
    assert "not interpreted" not in section, context
    assert ("the layouts match" in section) == (survives == "true"), context
    matched += survives == "true"
    if swaps[int(pair)] and int(version) >= swaps[int(pair)]:
        assert "swapped" in section, context
    for bit, size, line in re.findall(r"^. +(\d+)  [^|]*?  (\d+) (?:big|little) +pairs.go:(\d+) +\|", section, re.M):
        assert f"[{line} {bit} {size}]" in places, f"bit {bit} in {context}"
        offsets += 1

assert PAIRS < matched < 2.5 * PAIRS and offsets > 5 * PAIRS and any(swaps), "too little was tried"
print(f"{matched} of {len(sections)} layouts matched, and {offsets} offsets were checked")
