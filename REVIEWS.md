# Reviews
These have been fixed since: bugs 1 and 2 of the first review, and bugs 1, 2 and 9 of the second, with the panics in its bug 3. So have the gaps on a float's bits, a shift inside the conversion and a pointer that the reader never sets. The other bugs still stand.

## 2027-01-08, of da1de4f

### What was tried
- About 100 hand-written pairs, each also run in Go: versions, constants, packed words, shared buffers, counts, `ignore` and `align:`.
- 20,000 random pairs with `align:`, packed words and nested groups, against a separate model that runs every round. There was no wrong `agree`, no wrong offset of a named field and no wrong length, and equal sides always agreed.
- Bad `align:` widths, a table with CRLF, with a BOM or from a pipe, a linked or nested package, Go files that are empty, cut short or there twice, and a full disk. None gave a wrong answer or a panic.
- Large records, with checks, flags and loops.

### Bugs, worst first
The inputs use example/recorder/stream.go and the helpers of example/helpers.txt, with `versions 1 2`, `version-in version` and `pair Enc Dec`:

    type F struct { A, N uint8; Tag [6]byte; Data []byte }
    func Enc(w *Writer, f *F, version int) error { WRITER; return nil }
    func Dec(r *Reader, f *F, version int) error { READER; return r.err }

**1. A list that's sliced past its length is accepted, so a pair that loses a field or always panics agrees.**

    writer: w.U8(f.N); w.Raw(f.Data[:f.N])
    reader: f.N = r.U8(); f.Data = make([]byte, 0, f.N); copy(f.Data[:f.N], r.Raw(int(f.N)))

    writer: n := 6; if version >= 2 { n = 8 }; w.Raw(f.Tag[:n])
    reader: n := 6; if version >= 2 { n = 8 }; copy(f.Tag[:n], r.Raw(n))

- Right: DIFFER or CAN'T TELL. In Go, the first reader always leaves `Data` empty. Both sides of the second pair panic on every record of version 2, which rule 7 of NOTES.md covers.
- Got: `agree` for both. The second says "Version 2: the layouts match, and are 64 bits long", for an array of 48 bits.

**2. A version that's refused through an ignored function is said to match.** Add `func errorf(s string, a ...any) error { return fmt.Errorf(s, a...) }`. A call of it gets CAN'T TELL, so a user adds `ignore errorf`. That's true to README.md, since it "changes neither the layout nor the record".

    writer: if version > 1 { return errorf("version %d", version) }; w.U8(f.A)
    reader: if version > 1 { return errorf("version %d", version) }; f.A = r.U8()

    writer: w.U8(f.A)
    reader: f.A = r.U8(); if version > 1 { return errorf("version %d", version) }

- Right: version 2 is refused, or CAN'T TELL (rule 7). In Go, every record of version 2 gets an error.
- Got: `agree`. Version 2 matches and is "0 bits long" in the first pair, and "8 bits long" in the second.

**3. A constant check is judged by the number in the source, and not by what the reader would get.** This goes wrong both ways.

| Writer | The reader returns an error if | In Go | Right | Got |
|-|-|-|-|-|
| `w.U16(0xfd01)` | `int(int16(r.U16())) != 0xfd01` | always rejected | not `agree` (rule 7) | `agree` |
| `w.Bits(0x247, 12)` | `int(uint8(r.Bits(12))) != 0x247` | always rejected | not `agree` (rule 7) | `agree` |
| `w.U16(0xffff)` | `int16(r.U16()) != -1` | always accepted | `agree` | DIFFER, "different field" |

README.md says that signs and values that are cut short aren't compared. But it does compare checks for one constant, and the third row differs by its sign alone. A helper that returns `int16` gives the same answers as the first and third rows.

**4. A byte that straddles the two bytes of a little-endian word matches a plain byte.**

    writer: w.U16LE(uint16(f.A) << 4)
    reader: r.Bits(4); f.A = r.U8(); r.Bits(4)

- Right: DIFFER or CAN'T TELL (rule 10). An `A` of 0x5a is written as `a0 05`, and read as 0. The reader takes none of its bits.
- Got: `agree`.

**5. Short nested loops with flags take minutes.** The record is `A [8][8][8][8]struct{ V uint8; P, Q, S, T bool }`, which is 4,096 bytes in the stream. Each side has four `range` loops around this, where `x` stands for `f.A[i][j][k][l]`, and `bit` returns 1 or 0:

    writer: if x.V > 9 { return ErrTooMany }; w.U8(x.V<<4 | bit(x.P)<<3 | bit(x.Q)<<2 | bit(x.S)<<1 | bit(x.T))
    reader: v := r.U8(); x.V = v>>4; x.P = v&8 != 0; x.Q = v&4 != 0; x.S = v&2 != 0; x.T = v&1 != 0; if x.V > 9 { return ErrTooMany }

- Right: `agree`, in seconds. The larger `[9][8][8][8]` takes 2 s.
- Got: `agree` after 131 s. `[4][8][8][8]` takes about 30 s, and `[2][8][8][8]` 9 s. A flat record of 4,096 fields, each through a function with a check, takes 20 s.

### Gaps for the owner to decide
README.md or NOTES.md allows each of these, and each was seen.

These pairs get `agree`, and fail in Go:
- **A length check that rejects a whole version.** The reader begins with `if len(data) < 2 { return ErrShort }`, and a record of version 1 has one byte. NOTES.md lets that pass as a range check, though rule 7 says that such a version never matches.
- **A float's bits against its value.** `w.U32(math.Float32bits(f.X))` against `f.X = float32(r.U32())` counts as a scale. So do `-f.A` and `f.A*16` against a plain read.
- **The wrong number passed as the version.** The writer calls `body(w, f, int(f.Kind))`, whose parameter is named `version`, and the reader passes the real one. `Kind` is taken to be the version, though the writer has a `version` parameter of its own.
- **An ignored function that itself refuses a version,** as with `ignore F.Validate`, `ignore log.Panicf`, or a method that sets the stream's error. README.md doesn't say that an ignored call is taken to succeed.
- **A version that's read and then lost.** `f.Version = r.U8(); *f = F{A: r.U8()}` leaves `Version` at 0.
- **An unmasked part that doesn't fit.** In `f.A<<1 | f.B`, a `B` above 1 changes `A`.
- **A version that neither side handles.** If both have only `if version == 1 { … }`, version 2 matches and is "0 bits long".

These pairs get DIFFER, and work in Go:
- `w.Bits(uint64(f.A), 3); w.Align()`, against a reader that checks the padding with `r.Bits(5) != 0`.
- After 3 bits, padding to 8 and then to 16, against one call that skips to 16.
- Ten rounds of 12 bits, `Align` and a varint, against the same with a skip of 4. The call has offset 12, yet reads `to 8`. This belongs with the first open question in NOTES.md.
- Ten rounds of `Align` and 12 bits, and then `Align`, against ten rounds of 12 bits and `Align`. A `}` and a padding row are marked `swapped`.

## 2027-01-08, second review, of 2b2cc31
The code is the same as in the review above, whose bugs still stand.

### What was tried
- About 85 hand-written pairs, each also run in Go: errors that are compared, checks out of place, scales, `append`, scratch buffers, imported types, and a stream that packs its lowest bit first.
- 30,000 random pairs with stray assignments, swaps, pointers, shared lists, branches and loops. None caused a panic. The 12,279 that agreed were run in Go. One lost data, by a writer's mask, which README.md allows.
- The 330 packages of Go's own library that have functions, with each function as a pair. There was no panic or hang.
- 4,096 fields reversed, 4,096 error checks, a `switch` of 4,096 cases, 50 versions and a literal of 65,536 items. Each took under a second.

### Bugs, worst first
The setup is as above, but `F` has the fields that each input uses. They're `uint8` unless a type is given.

**1. A version that's always rejected is said to match, after several ordinary checks.** Each of these gets `agree`. The right answer is a refusal or CAN'T TELL, by rule 7 of NOTES.md and its rule on checks that don't depend on the record or the stream.

a. An error that's compared with another. `known(version)` returns `ErrMagic` if `version > 1`, and otherwise nil. In Go, all of version 2 is rejected.

    writer: w.U8(f.A)
    reader: if err := known(version); err != nil && err != io.EOF { return err }; f.A = r.U8()

`err == ErrMagic` and `switch err { case nil, io.EOF: default: return err }` also agree. A plain `err != nil` gets "version refused".

b. A check that comes before its field is read, with `version-in F.Version`. The record is taken to be empty, and in Go every record is rejected. The same slip on a local `var g F` gets "version refused".

    writer: w.U8(f.Version); w.U8(f.A)
    reader: if f.Version != 1 { return ErrMagic }; f.Version = r.U8(); f.A = r.U8()

c. A check on the counter of a loop of more than 8 rounds. `X` is a `[12]uint8`, and the reader is the same with `f.X[i] = r.U8()`. In Go, all of version 2 is rejected. With 4 and 6 in place of 8 and 12, it gets "version refused".

    writer: n := 8; if version >= 2 { n = 12 }
            for i := 0; i < n; i++ { if i >= 8 { return ErrTooMany }; w.U8(f.X[i]) }

d. Structs that are compared. The reader begins with `if specFor(version) == (Spec{}) { return ErrMagic }`, and `specFor` returns `Spec{9}` for version 1, and otherwise `Spec{}`.

**2. Fields that go into a dropped `append` count as kept.** `Data` is a `[]byte`, and `more` is `func more(r *Reader, l []byte) []byte { return append(l, r.U8(), r.U8()) }`.

    writer: w.U8(f.Data[0]); w.U8(f.Data[1])
    reader: f.Data = make([]byte, 0, 2); more(r, f.Data)

- Right: DIFFER or CAN'T TELL. In Go, `Data` always comes back empty, with no error.
- Got: `agree`, as also with a shadowing `l := append(l, r.U8(), r.U8())`. Unlike in the first review's bug 1, nothing is sliced.

**3. A scale of 0 is accepted, so a version that loses a field or always panics agrees.** Both sides begin with `var step uint8; switch version { case 1: step = 5 }`, which forgets version 2.

| Writer | Reader | Version 2 in Go |
|-|-|-|
| `w.U8(f.A / step)` | `f.A = r.U8() * step` | always panics |
| `w.U8(f.A * step)` | `f.A = r.U8() / 5`, without that beginning | always writes 0 |

- Right: not `agree`. The first falls under rule 7, and in the second `A` isn't in the stream at all.
- Got: `agree` for both. So does a reader that always panics in version 2 by `make([]uint8, 1-version)`.

**4. Two sides that hold a field to different constants agree.** Each side returns an error on the condition below, and writes or reads the field plainly.

| Field | Writer | Reader |
|-|-|-|
| `M [2]byte` | `f.M != [2]byte{1, 2}` | `f.M != [2]byte{2, 1}` |
| `M string`, by `w.Raw([]byte(f.M[:2]))` | `f.M != "AB"` | `f.M != "BA"` |
| `P bool` | `!f.P` | `f.P` |
| `A`, in version 2 | `int(f.A) != version` | `f.A != 1` |

- Right: "different constant", which `f.A != 5` against `f.A != 1` gets, or CAN'T TELL. NOTES.md says that checks on the version or for one constant are compared. In Go, the reader rejects all that the writer can write.
- Got: `agree` for all four. Yet with `int(f.A) != version` on both sides, which works in Go, it's DIFFER, "different field".

**5. Part of a buffer is taken for all of it.** Add `func (r *Reader) Fill(b []byte) { copy(b, r.Raw(len(b))) }` and `read Reader.Fill bytes`.

    writer: w.Raw([]byte("FDR1")); w.U8(f.A); w.U8(f.B)
    reader: var b [8]byte; r.Fill(b[:4]); if string(b[:]) != "FDR1" { return ErrMagic }; f.A = r.U8(); f.B = r.U8()

    writer: w.Raw(f.A[:4]); w.Raw(f.B[:2])
    reader: buf := make([]byte, 4); a, b := buf[:4], buf[:2]
            r.Fill(a); f.A = []byte(string(b)); r.Fill(b); f.B = []byte(string(a))

- Right: not `agree`. In Go, the first reader rejects every record (rule 7). In the second pair, whose fields are `[]byte`, "abcd" and "xy" come back as "ab" and "xycd". README.md allows a value that's cut short, but `B` gets bytes of `A` (rule 4).
- Got: `agree` for both.

**6. A field that's checked and then scaled loses its name.** This goes wrong both ways. NOTES.md says that skipping a field or the version is a difference, and README.md that scales aren't compared.

| Writer | Reader | In Go | Right | Got |
|-|-|-|-|-|
| `if f.A != 5 { return ErrMagic }; w.U8(f.A*2)` | `r.U8()` | `A` is lost | DIFFER | `agree` |
| `w.U8('0'+f.Version); w.U8(f.A)`, with `version-in F.Version` | `r.U8(); f.A = r.U8()` | `Version` is lost | DIFFER | `agree` |
| `if f.A != 5 { return ErrMagic }; w.U8(f.A*2)` | `f.A = r.U8()/2` | works | `agree` | DIFFER |

**7. A field whose type comes from an import gets a firm answer that's wrong.**

    writer: n := uint8(len(f.Data)); w.U16(uint16(n)); w.Raw(f.Data)
    reader: f.Data = r.Raw(int(r.U16()))

- Right: CAN'T TELL, as with `Data []byte`, since the count is converted to fewer bits than its field has. In Go, 300 bytes don't survive.
- Got: `agree`, with `Data json.RawMessage`.
- The other way round, `w.Raw(f.Sum[:])` against `f.Sum = [32]byte(r.Raw(32))` works in Go, and agrees with `Sum [32]byte`. With `Sum [sha256.Size]byte` it's DIFFER, "different size", and should be `agree` or CAN'T TELL.

**8. Parts of two bytes that start at different bits match, in a stream that packs its lowest bit first.** The table has `Bits` as `little`, and `U8` as `8` with no order. This is close to the first review's bug 4.

    writer: w.Bits(0, 4); w.U8(f.A << 4)
    reader: f.A = r.U8() & 15; r.Bits(4)

- Right: DIFFER or CAN'T TELL (rule 10). `A` is written at bits 8 to 11 and read from bits 0 to 3, so 5 comes back as 0.
- Got: `agree`.

**9. A panic that only some records reach is called a refusal.** `limit` panics if `version < 2`, and otherwise returns 9.

    writer: w.U8(f.A); w.U8(f.B)
    reader: f.A = r.U8(); f.B = r.U8(); if f.A > 100 && f.B > limit(version) { return ErrMagic }

- Right: `agree`, as for any range check, or CAN'T TELL. In Go, a record of version 1 with an `A` of 5 is read back.
- Got: DIFFER, with version 1 "refused" and both fields "missing in the reader".

### Gaps for the owner to decide
README.md or NOTES.md allows each of these, or doesn't speak of it, and each was seen.

These pairs get `agree`, and fail in Go:
- **A shift inside the conversion.** `w.U16(uint16(f.A<<4) | uint16(f.B&15))`, a common slip for `uint16(f.A)<<4`, against `f.A = uint8(v>>4)`. 0x5a comes back as 0x0a. The writer's `A` is shown as 8 bits, because the zeros above it count as its own.
- **A forgotten shift beside a float.** `uint16(f.T)<<4` against `f.T = float32(v & 0xfff0)` counts as a scale, and 3 comes back as 48.
- **A helper's `ok` that's tested the wrong way round.** `v, ok := r.Try8(); if ok { return ErrShort }` rejects every good record.
- **An imported constant.** The writer holds `A` to 5, and the reader to `math.MaxUint8`.
- **A check through a pointer that the reader never sets.** `if f.A > f.H.Max { … }` always panics on an empty record.

These packages build in Go, and get exit code 2:
- **49 of the 330 in Go's library,** because imports aren't read. It's enough that unrelated code uses `math/rand/v2`, or calls `Lock` on a struct that embeds `sync.Mutex`.
- One that has a folder named `old.go`.
