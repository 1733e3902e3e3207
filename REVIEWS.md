# Reviews

## 2027-01-08, of da1de4f

### What was tried
- About 100 hand-written pairs, each also run in Go: versions, constants, packed words, shared buffers, counts, `ignore` and `align:`.
- 20,000 random pairs with `align:`, packed words and nested groups, against a separate model that runs every round. There was no wrong `agree`, no wrong offset of a named field and no wrong length, and equal sides always agreed.
- Bad `align:` widths, a table with CRLF, with a BOM or from a pipe, a linked or nested package, Go files that are empty, cut short or there twice, and a full disk. None gave a wrong answer or a panic.
- Large records, with checks, flags and loops.

### Bugs, worst first
The inputs use example/recorder/stream.go and the helpers of example/helpers.txt, with `versions 1 2`, `version-in version` and `pair Enc Dec`:

    type F struct { A, N uint8; Tag [6]byte; Data []byte }
    func Enc(w *Writer, f *F, version int) error { WRITER; return nil }
    func Dec(r *Reader, f *F, version int) error { READER; return r.err }

**1. A list that's sliced past its length is accepted, so a pair that loses a field or always panics agrees.**

    writer: w.U8(f.N); w.Raw(f.Data[:f.N])
    reader: f.N = r.U8(); f.Data = make([]byte, 0, f.N); copy(f.Data[:f.N], r.Raw(int(f.N)))

    writer: n := 6; if version >= 2 { n = 8 }; w.Raw(f.Tag[:n])
    reader: n := 6; if version >= 2 { n = 8 }; copy(f.Tag[:n], r.Raw(n))

- Right: DIFFER or CAN'T TELL. In Go, the first reader always leaves `Data` empty. Both sides of the second pair panic on every record of version 2, which rule 7 of NOTES.md covers.
- Got: `agree` for both. The second says "Version 2: the layouts match, and are 64 bits long", for an array of 48 bits.

**2. A version that's refused through an ignored function is said to match.** Add `func errorf(s string, a ...any) error { return fmt.Errorf(s, a...) }`. A call of it gets CAN'T TELL, so a user adds `ignore errorf`. That's true to README.md, since it "changes neither the layout nor the record".

    writer: if version > 1 { return errorf("version %d", version) }; w.U8(f.A)
    reader: if version > 1 { return errorf("version %d", version) }; f.A = r.U8()

    writer: w.U8(f.A)
    reader: f.A = r.U8(); if version > 1 { return errorf("version %d", version) }

- Right: version 2 is refused, or CAN'T TELL (rule 7). In Go, every record of version 2 gets an error.
- Got: `agree`. Version 2 matches and is "0 bits long" in the first pair, and "8 bits long" in the second.

**3. A constant check is judged by the number in the source, and not by what the reader would get.** This goes wrong both ways.

| Writer | The reader returns an error if | In Go | Right | Got |
|-|-|-|-|-|
| `w.U16(0xfd01)` | `int(int16(r.U16())) != 0xfd01` | always rejected | not `agree` (rule 7) | `agree` |
| `w.Bits(0x247, 12)` | `int(uint8(r.Bits(12))) != 0x247` | always rejected | not `agree` (rule 7) | `agree` |
| `w.U16(0xffff)` | `int16(r.U16()) != -1` | always accepted | `agree` | DIFFER, "different field" |

README.md says that signs and values that are cut short aren't compared. But it does compare checks for one constant, and the third row differs by its sign alone. A helper that returns `int16` gives the same answers as the first and third rows.

**4. A byte that straddles the two bytes of a little-endian word matches a plain byte.**

    writer: w.U16LE(uint16(f.A) << 4)
    reader: r.Bits(4); f.A = r.U8(); r.Bits(4)

- Right: DIFFER or CAN'T TELL (rule 10). An `A` of 0x5a is written as `a0 05`, and read as 0. The reader takes none of its bits.
- Got: `agree`.

**5. Short nested loops with flags take minutes.** The record is `A [8][8][8][8]struct{ V uint8; P, Q, S, T bool }`, which is 4,096 bytes in the stream. Each side has four `range` loops around this, where `x` stands for `f.A[i][j][k][l]`, and `bit` returns 1 or 0:

    writer: if x.V > 9 { return ErrTooMany }; w.U8(x.V<<4 | bit(x.P)<<3 | bit(x.Q)<<2 | bit(x.S)<<1 | bit(x.T))
    reader: v := r.U8(); x.V = v>>4; x.P = v&8 != 0; x.Q = v&4 != 0; x.S = v&2 != 0; x.T = v&1 != 0; if x.V > 9 { return ErrTooMany }

- Right: `agree`, in seconds. The larger `[9][8][8][8]` takes 2 s.
- Got: `agree` after 131 s. `[4][8][8][8]` takes about 30 s, and `[2][8][8][8]` 9 s. A flat record of 4,096 fields, each through a function with a check, takes 20 s.

### Gaps for the owner to decide
README.md or NOTES.md allows each of these, and each was seen.

These pairs get `agree`, and fail in Go:
- **A length check that rejects a whole version.** The reader begins with `if len(data) < 2 { return ErrShort }`, and a record of version 1 has one byte. NOTES.md lets that pass as a range check, though rule 7 says that such a version never matches.
- **A float's bits against its value.** `w.U32(math.Float32bits(f.X))` against `f.X = float32(r.U32())` counts as a scale. So do `-f.A` and `f.A*16` against a plain read.
- **The wrong number passed as the version.** The writer calls `body(w, f, int(f.Kind))`, whose parameter is named `version`, and the reader passes the real one. `Kind` is taken to be the version, though the writer has a `version` parameter of its own.
- **An ignored function that itself refuses a version,** as with `ignore F.Validate`, `ignore log.Panicf`, or a method that sets the stream's error. README.md doesn't say that an ignored call is taken to succeed.
- **A version that's read and then lost.** `f.Version = r.U8(); *f = F{A: r.U8()}` leaves `Version` at 0.
- **An unmasked part that doesn't fit.** In `f.A<<1 | f.B`, a `B` above 1 changes `A`.
- **A version that neither side handles.** If both have only `if version == 1 { … }`, version 2 matches and is "0 bits long".

These pairs get DIFFER, and work in Go:
- `w.Bits(uint64(f.A), 3); w.Align()`, against a reader that checks the padding with `r.Bits(5) != 0`.
- After 3 bits, padding to 8 and then to 16, against one call that skips to 16.
- Ten rounds of 12 bits, `Align` and a varint, against the same with a skip of 4. The call has offset 12, yet reads `to 8`. This belongs with the first open question in NOTES.md.
- Ten rounds of `Align` and 12 bits, and then `Align`, against ten rounds of 12 bits and `Align`. A `}` and a padding row are marked `swapped`.
