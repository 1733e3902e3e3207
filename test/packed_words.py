#!/usr/bin/env python3
"""Checks the rows of packed words against the bits that Go really writes and reads.

It makes random pairs in mixed styles, and plants a mistake in half of the readers. Each side's rows
have to cover the stream, and each has to hold what it says. A pair with no mistake has to agree, one
that agrees has to survive the round trip, and a swap has to be marked. Arguments: [SEED [PAIRS]].
"""
import collections
import copy
import itertools
import json
import random
import re
import sys

from harness import run_both

VERSIONS = (1, 2)
rng = random.Random(int(sys.argv[1]) if len(sys.argv) > 1 else 1)
PAIRS = int(sys.argv[2]) if len(sys.argv) > 2 else 400
serial = itertools.count()
sizes = {}  # of each field, as it's written

TABLE = """versions 1 2
write S.Putbig arg2 big
write S.Putlittle arg2 little
read S.Getbig arg1 big
read S.Getlittle arg1 little
"""

# The stream is a string of binary digits.
SOURCE = """package main
import ("encoding/json"; "math/rand"; "os")
type S struct { buf []byte; at int }
func (s *S) Putbig(v uint64, n int) { for i := range n { s.buf = append(s.buf, byte('0'+v>>(n-1-i)&1)) } }
func (s *S) Putlittle(v uint64, n int) { for i := range n { s.buf = append(s.buf, byte('0'+v>>i&1)) } }
func (s *S) Getbig(n int) (v uint64) { for range n { v = v<<1 | uint64(s.buf[s.at]&1); s.at++ }; return }
func (s *S) Getlittle(n int) (v uint64) { for i := range n { v |= uint64(s.buf[s.at]&1) << i; s.at++ }; return }
func bit(b bool) uint8 { if b { return 1 }; return 0 }
func place(x uint64, low, size int) uint64 { return x & (1<<size - 1) << low }
func cut(v uint64, low, size int) uint64 { return v >> low & (1<<size - 1) }
var random = rand.New(rand.NewSource(1))
func some(bits int) uint64 { return random.Uint64() >> (64 - bits) }
func try[T any](fill func(*T, uint8), put func(*S, *T), get func(*S, *T) bool) {
	for version := uint8(1); version <= 2; version++ {
		var runs []any
		for range 12 {
			var sent, got T
			var s S
			fill(&sent, version)
			put(&s, &sent)
			ok := get(&s, &got)
			runs = append(runs, []any{sent, string(s.buf), ok, got})
		}
		json.NewEncoder(os.Stdout).Encode(runs)
	}
}
"""


def type_for(size, prefix="uint"):
    return prefix + str(rng.choice([bits for bits in (8, 16, 32, 64) if bits >= size]))


def new_word(has_version):
    """Its parts are listed from the lowest bit up, and may have unused bits between them."""
    parts, low = [], 0
    kinds = rng.choices(["number", "signed", "flag", "constant"], [4, 1, 4, 1], k=rng.randint(1, 4)) + ["version"] * has_version
    for kind in rng.sample(kinds, len(kinds)):
        low += rng.choice([0, 0, 0, 1, 2])
        size = {"flag": 1, "version": 3}.get(kind) or rng.choice([2, 4, 4, 8, 8, 11])
        parts.append(dict(kind=kind, name="Version" if kind == "version" else f"F{next(serial)}", low=low, size=size,
                          type="bool" if kind == "flag" else type_for(size, "int" if kind == "signed" else "uint"),
                          value=rng.getrandbits(size), inverted=rng.random() < 0.3, since=1 if has_version else rng.choice([1, 1, 2])))
        sizes[parts[-1]["name"]] = size
        low += size
    return dict(parts=parts, size=low + rng.choice([0, 0, 3]), order=rng.choice(["big", "little"]))


def since(part, text):
    return text if part["since"] == 1 else f"if f.Version >= 2 {{ {text} }}"


def source_of(part):
    if part["kind"] == "flag":
        return f"bit({'!' * part['inverted']}f.{part['name']})"
    return part["value"] if part["kind"] == "constant" else f"f.{part['name']}"


def packs(word):
    kind = type_for(word["size"])
    lines = [f"var v {kind}"]
    for part in rng.sample(word["parts"], len(word["parts"])):
        low, size, value = part["low"], part["size"], f"{kind}({source_of(part)})"
        mask = (1 << size) - 1
        styles = [f"v |= {value} & {mask} << {low}", f"v = {value} << {low} & {mask << low} | v",
                  f"v |= {kind}(place(uint64({value}), {low}, {size}))"]
        starts = [other["low"] for other in word["parts"] if other["kind"] != "constant" and other["since"] == 1]
        if part["kind"] != "signed" and low + size in starts + [word["size"]]:
            styles += [f"v |= {value} << {low}"] * 3
        if part["kind"] == "flag":
            styles += [f"if f.{part['name']} != {str(part['inverted']).lower()} {{ v |= {1 << low} }}"] * 3
        lines.append(since(part, rng.choice(styles)))
    return lines + [f"s.Put{word['order']}(uint64(v), {word['size']})"]


def keeps(part, value):
    place = f"f.{part['name']}"
    if part["kind"] == "constant":
        return f"if {value} != {part['value']} {{ return false }}"
    if part["kind"] == "flag":
        test = f"{value} {rng.choice(['== 0', '!= 1'] if part['inverted'] else ['!= 0', '== 1'])}"
        return rng.choice([f"{place} = {test}", f"if {test} {{ {place} = true }}"])
    if part["kind"] == "signed":
        value = f"int64({value}) << {64 - part['size']} >> {64 - part['size']}"
    return f"{place} = {part['type']}({value})"


def unpacks(word):
    lines = [f"v := {type_for(word['size'])}(s.Get{word['order']}({word['size']}))"] + ["_ = v"] * (not word["parts"])
    for part in rng.sample(word["parts"], len(word["parts"])):
        low, size = part["low"], part["size"]
        mask = (1 << size) - 1
        styles = [f"v >> {low} & {mask}", f"v & {mask << low} >> {low}", f"cut(uint64(v), {low}, {size})",
                  f"uint64(v) << {64 - low - size} >> {64 - size}"]
        styles += [f"v >> {low}"] * (low + size == word["size"]) + [f"uint8(v >> {low})"] * (size == 8)
        # A word that's only converted stays one row.
        if (low, size) == (0, 8) and any(other["since"] == 1 for other in word["parts"] if other is not part):
            styles += ["uint8(v)"] * 4
        text = keeps(part, rng.choice(styles))
        if part["kind"] == "flag" and rng.random() < 0.4:
            tests = ["== 0", f"!= {1 << low}"] if part["inverted"] else ["!= 0", f"== {1 << low}"]
            text = f"f.{part['name']} = v & {1 << low} {rng.choice(tests)}"
        lines.append(since(part, text))
    return lines


def one_by_one(word, call, gap):
    """A helper call for each part, and for each run of bits between them."""
    lines, low = [], 0
    for part in sorted(word["parts"], key=lambda part: part["low"]):
        lines += [gap(part["low"] - low), since(part, call(part)) + f" else {{ {gap(part['size'])} }}" * (part["since"] > 1)]
        low = part["low"] + part["size"]
    lines.append(gap(word["size"] - low))
    return lines if word["order"] == "little" else lines[::-1]


def writes(word):
    put = lambda value, size: f"s.Put{word['order']}(uint64({value}), {size})"
    return one_by_one(word, lambda part: put(source_of(part), part["size"]), lambda size: put(0, size))


def reads(word):
    get = lambda size: f"s.Get{word['order']}({size})"
    return one_by_one(word, lambda part: keeps(part, get(part["size"])), get)


def styles_for(word):
    # A version that has none of its parts doesn't pack it, and then both sides have to cut it alike.
    may_be_one_sided = any(part["since"] == 1 for part in word["parts"])
    return rng.choice([(packs, unpacks)] * 3 + [(packs, reads), (writes, unpacks)] * may_be_one_sided)


def plant_mistake(words):
    """Returns the parts that it swapped, if any."""
    fields = [part for word in words for part in word["parts"] if part["kind"] not in ("version", "constant")]
    alike = [(a, b) for a, b in itertools.combinations(fields, 2) if (a["size"], a["since"]) == (b["size"], b["since"])]
    if alike and rng.random() < 0.4:
        a, b = rng.choice(alike)
        for key in ("kind", "name", "type", "inverted"):
            a[key], b[key] = b[key], a[key]
        return [a, b]
    word = rng.choice(words[1:])
    part, mistake = rng.choice(word["parts"]), rng.choice(["flip", "flip", "narrow", "drop", "order"])
    if mistake == "flip":
        part.update(inverted=not part["inverted"], value=part["value"] ^ 1)
    elif mistake == "narrow" and part["size"] > 1:
        part.update(size=part["size"] - 1, low=part["low"] + rng.randint(0, 1))
    elif mistake == "order":
        word["order"] = "big" if word["order"] == "little" else "little"
    else:
        word["parts"].remove(part)
    return []


def check_rows(cells, stream, record):
    """Whether one side's rows cover the stream, and say what's in it. Returns the fields in them."""
    end, names = 0, set()
    for cell in cells:
        if not (found := re.match(r" *(\d+)  (.*?)(?: \[v\d\])?  +(\d+) (big|little)", cell)):
            continue
        assert int(found[1]) == end, "a bit is in no row, or in two"
        digits, subject = stream[end:(end := end + int(found[3]))], found[2]
        value, name = int(digits if found[4] == "big" else digits[::-1], 2), subject.lstrip("!")
        if "=" in subject:
            assert value == int(subject.split("= ")[1], 0), cell
        elif subject != "(unused)":
            # A row may take in the zeros above its part, which aren't copies of its sign.
            assert value == (record[name] ^ (name != subject)) % (1 << min(len(digits), sizes[name])), cell
            names.add(name)
        tally["rows"] += 1
    assert end == len(stream), "the rows don't add up"
    assert not any(value for name, value in record.items() if name not in names | {"Version"}), "a field has no row"


def check(section, runs, has_mistake, swapped):
    headline, _, *lines = section.splitlines()
    rows = [line[1:].split("|") for line in lines if "|" in line]
    agrees = "the layouts match" in headline
    assert agrees or (has_mistake and "first difference" in headline)
    for sent, stream, is_accepted, got in runs:
        check_rows([row[0] for row in rows], stream, sent)
        if is_accepted:
            check_rows([row[1] for row in rows], stream, got)
        assert not agrees or (is_accepted and got == sent)
    for part, side in itertools.product(swapped, (0, 1)):
        assert any(f"{part['name']} " in row[side] and "swapped" in row[1] for row in rows)
        tally["swaps"] += 1
    tally["agreed" if agrees else "differed"] += 1


table, pairs = TABLE, []
for at in range(PAIRS):
    written = [new_word(has_version=index == 0) for index in range(rng.randint(2, 4))]
    read, has_mistake = copy.deepcopy(written), rng.random() < 0.5
    swapped = plant_mistake(read) if has_mistake else []
    styles = [styles_for(word) for word in written]
    put, get = ("\n".join("{\n" + "\n".join(style[side](word)) + "\n}" for style, word in zip(styles, words))
                for side, words in enumerate((written, read)))
    fields = [part for word in written for part in word["parts"] if part["kind"] != "constant"]
    values = dict(flag="some(1) == 1", version="version", number="some({0})", signed="int64(some(64)) >> (64 - {0})")
    fills = "; ".join(since(part, f"f.{part['name']} = {part['type']}({values[part['kind']].format(part['size'])})")
                      for part in fields)
    pairs.append((has_mistake, swapped, f"""type T{at} struct {{ {"; ".join(f"{part['name']} {part['type']}" for part in fields)} }}
func fill{at}(f *T{at}, version uint8) {{ {fills} }}
func Put{at}(s *S, f *T{at}) {{\n{put}\n}}
func Get{at}(s *S, f *T{at}) bool {{\n{get}\nreturn true\n}}
"""))
    table += f"pair Put{at} Get{at}\nversion-in T{at}.Version\n"

tries = "".join(f"try(fill{at}, Put{at}, Get{at})\n" for at in range(PAIRS))
real, said = run_both({"a.go": SOURCE + "".join(pair[2] for pair in pairs) + f"func main() {{\n{tries}}}\n"}, table)

tally = collections.Counter()
for ((has_mistake, swapped, code), version), runs, section in zip(
        itertools.product(pairs, VERSIONS), real.splitlines(), said.stdout.split("\nVersion ")[1:], strict=True):
    try:
        check(section, json.loads(runs), has_mistake, [part for part in swapped if part["since"] <= version])
    except AssertionError:
        print(f"{code}\nVersion {section}", file=sys.stderr)
        raise

print(dict(tally))
assert all(tally[what] > PAIRS / 2 for what in ("agreed", "differed", "swaps", "rows")), "too little was tried"
