# Writer and Reader Agreement

This command checks that a hand-written Go encoder and its decoder agree, and finds the first place where they don't. It works out each function's *layout*, which is the list of fields that it writes or reads, and prints the two side by side for each version of the format. It reads the package's source, and never runs it.

## An example
You give the command a table and the folder of a Go package. The table names the helpers that write and read basic values, the versions, and the pairs of functions to compare. This one is [example/fix/table.txt](example/fix/table.txt):

    versions 1 2
    version-in Fix.Version
    write Writer.U8  8
    write Writer.U16 16 big
    read  Reader.U8  8
    read  Reader.U16 16 big
    pair  Encode Decode

The two functions are in [example/fix/fix.go](example/fix/fix.go), and their helpers are in the file beside it. `Decode` reads `Pitch` and `Roll` the wrong way round.

    package fix

    type Fix struct {
    	Version     uint8
    	Height      uint16
    	Pitch, Roll uint16 // since version 2
    }

    func Encode(w *Writer, f *Fix) {
    	w.U8(f.Version)
    	w.U16(f.Height)
    	if f.Version >= 2 {
    		w.U16(f.Pitch)
    		w.U16(f.Roll)
    	}
    }

    func Decode(r *Reader, f *Fix) {
    	f.Version = r.U8()
    	f.Height = r.U16()
    	if f.Version >= 2 {
    		f.Roll = r.U16()
    		f.Pitch = r.U16()
    	}
    }

Build the command and run it from the top of this project. Building it needs Stet, Go 1.23 or later and a C compiler. If you move the program, keep the folder `main.foreign` beside it.

    stet build
    tmp/main example/fix/table.txt example/fix

It prints this, and exits with 1:

    Encode and Decode: DIFFER

    Version 1: the layouts match, and are 24 bits long
       bit  writer         size    line       |  bit  reader         size    line
         0  <version> = 1  8       fix.go:10  |    0  <version> = 1  8       fix.go:19
         8  Height         16 big  fix.go:11  |    8  Height         16 big  fix.go:20

    Version 2: the first difference is at bit 24: swapped
       bit  writer         size    line       |  bit  reader         size    line
         0  <version> = 2  8       fix.go:10  |    0  <version> = 2  8       fix.go:19
         8  Height         16 big  fix.go:11  |    8  Height         16 big  fix.go:20
    >   24  Pitch [v2]     16 big  fix.go:13  |   24  Roll [v2]      16 big  fix.go:22  swapped
    !   40  Roll [v2]      16 big  fix.go:14  |   40  Pitch [v2]     16 big  fix.go:23  swapped

`>` is the first difference, `!` is a later one, and `[v2]` marks a field that only some versions have. A `?` is a step that the command can't interpret, and comes with its line and the reason. Offsets and sizes are in bits. Inside a repeated group with a fixed count, offsets are those of the first round.

| Exit code | Verdict | Meaning |
|-|-|-|
| 0 | `agree` | Every pair agrees, in every version |
| 1 | `DIFFER` | A pair differs |
| 2 | | The table or the package can't be read, or the output can't be written |
| 3 | `CAN'T TELL` | No pair is known to differ, but one has a step that can't be interpreted |

For a larger example, run it on [example/helpers.txt](example/helpers.txt) and example/recorder. That prints [example/expected.txt](example/expected.txt).

## What's proved, and what's only tested
**Comparing two layouts is proved.** For every two layouts, these things hold:
- They never match if either has a step that can't be interpreted, or if two named fields have traded places.
- If they match, each named field but the version is read into the place that it was written from, with the same size. None is written big-endian and read little-endian, or the other way round.
- If they don't match, the verdict names the first step that differs or can't be interpreted, and that's the first row that's marked.
- A fixed-width field moves the offset on by its width, and no offset is given after a variable-length part.

**That a layout is true to its Go function is only tested,** and so are reading the table and printing. The tests run some 4,000 generated pairs in Go itself, and compare what happened with what the command said. Even so, some pairs agree and yet fail in Go, as the next section says.

The last two sections give [the exact claims](#the-proofs-in-full) and [the tests](#the-tests-in-full).

## Known limits
The limits that more users meet come first.

**Some packages that build in Go get exit code 2.** Imports aren't read, so a package is refused if it can't be type-checked without them, even where that code has nothing to do with the pair. That happens to about one in six of the packages in Go's own library.
- It may embed an imported type such as `sync.Mutex`, and call a method such as `Lock` through that. A named field, as in `mu sync.Mutex`, works.
- It may import a path that doesn't end in the package's name, such as `math/rand/v2`. Naming the import, as in `rand "math/rand/v2"`, works.
- A folder whose name ends in `.go` also gets exit code 2.

**Some common code gets CAN'T TELL.** That includes fields whose presence depends on a flag, checksums, `defer`, closures and most calls into other packages.

**Values aren't compared.** Range checks, scales, signs and values that are cut short are passed over, and the only checks that are compared are those on the version or for one constant. So a pair can agree even though:
- the reader rejects `A > 3`, and the writer allows it
- a check such as `len(data) < 2` rejects every record of a version
- the writer multiplies by 10 and the reader divides by 100, or just one side negates a field, or a version multiplies it by 0
- one side takes a number as signed, and the other doesn't
- a writer's mask drops a value's high bits, or a conversion does where neither side packs or before the writer shifts it
- an unmasked part doesn't fit, as when `B` is 32 in `f.A<<5 | f.B`
- only part of an array is copied, or a count doesn't fit in its field
- the reader loops to `int8` of an 8-bit count, which loses a list of more than 127 items

**The table is taken at its word.** The helpers' own bodies aren't checked. An ignored call is taken to succeed, even one that validates the record or panics, so a version that it refuses can still match.

**Some correct pairs are said to differ.** That happens if:
- the reader takes a word apart by `b / 16` and `b % 16`, and not by a shift and a mask
- the two sides cut the stream differently, as when one pads to 8 and then to 16, and the other skips to 16 at once
- the reader checks that padding is 0
- in a group of more than 8 rounds, one side pads at the start of each round and the other at its end, or one skips a fixed amount where the other's padding reads `to 8`
- the reader checks a constant with another sign, as in `int16(r.U16()) != -1` for 0xffff
- a field's type comes from an import, as `[sha256.Size]byte` does
- both sides check a field against the version
- the writer holds a field to a constant, and then scales it

**Some pairs agree though a version is always rejected or lost.** That happens if:
- a function refuses it by a result that's neither an error nor `false`, such as a status number, after its last field
- neither side has any code for it, so that it matches and is "0 bits long"
- the two sides hold a field to different values, where it's an array, a sliced string or a boolean, or one value is the version or an imported constant
- a conversion keeps a check from ever passing, as in `int(int16(r.U16())) != 0xfd01`
- a check compares a whole buffer when only part of it was filled
- the reader tests a helper's `ok` result the wrong way round
- a check has an index such as `f.X[i+1]` that always panics

**Some pairs agree though a field comes back wrong.** That happens if:
- the wrong number is passed to a parameter that holds the version
- the reader reads the version into its record and then overwrites it, as `*f = F{A: r.U8()}` does
- the writer scales the version, or a field that it holds to a constant, and the reader skips it
- the reader forgets to shift a part that it converts to a float, as in `float32(v & 0xfff0)`
- both sides put a part above its word's width, as in `w.U8(f.A<<8 | f.B)`
- a list's type comes from an import, as `json.RawMessage` does, and a conversion cuts its length short
- the stream's bit order isn't the word's: a part that straddles two bytes of a `little` word matches a plain byte, and where the stream packs its lowest bit first, parts of bytes that start at different bits can match

**An error variable that's later set to nil still counts as a rejection.** Returning it can then make a correct pair differ, or let a reader that stops early agree.

**Thousands of checks or flags can be slow.** Loops of up to 8 rounds are written out, so four of them nested around a word with flags and a check can take minutes.

**A missing constant may get the wrong mark,** though the verdict is right. [Missing constants](#missing-constants) says when.

## The table
Each line of the table has one of these forms. A method is written `Type.Method`, and `#` starts a comment.

| Line | Meaning |
|-|-|
| `write FUNCTION WIDTH [big\|little]` | A helper that writes its argument, or padding if it has none |
| `read FUNCTION WIDTH [big\|little]` | A helper that returns a value, fills in a pointer or a `[]byte`, or else skips |
| `ignore FUNCTION` | It changes neither the layout nor the record, like `Writer.Flush` or `log.Printf` |
| `versions 1 2 3` | The versions to compare |
| `version-in version Frame.Version` | The variables, parameters and struct fields that hold the version. One that the package doesn't have is an error |
| `pair WRITER READER [VERSION...]` | Two functions to compare, with their own versions if they have any |

Returning an ignored call's error untested can't be interpreted, unless the call is given the stream itself, the record itself or a nil error, as in `return w.Flush()` and `return wrap(r.err)`. Every other ignored call is taken to succeed.

A helper's receiver, or else its first parameter, is the stream. A number of more than 8 bits, or whose width is an argument, needs an order.

| WIDTH | Meaning |
|-|-|
| `16` | That many bits |
| `arg2` | As many bits as its second argument, not counting a receiver |
| `arg1*8` | As many bytes as its first argument |
| `bytes` | The length of the string or `[]byte` that it's given |
| `delimited:varint` | A value that marks its own end. Both sides have to use the same name |
| `align:8`, `align:arg1`, `align:arg1*8` | [Padding](#padding-to-a-boundary), up to the next multiple of that many bits, or bytes for `*8`. It takes no order |

## What it can interpret
Two fields are the same if they have the same place in the record, such as `Samples[i].Value`. That's where the writer takes a value from, and where the reader leaves it. So the two sides may use different types, but need the same field names.

The command follows these kinds of code:
- variables, pointers, struct literals, and calls of the package's own functions
- conversions, and scaling a field by constants
- [a float's bits](#floats), [packed words and booleans](#packed-words), and [padding to a boundary](#padding-to-a-boundary)
- `if` and `switch` on the version
- checks that return an error or panic, such as for a magic number
- checks that return `false`, as `return f, f.Version == 1` may, where a pair's own writer or reader has a last result of type `bool`
- `range` loops and `for i := 0; i < n; i++`, with `make` or `append`
- a stream that's a parameter, or that the function makes for itself

Anything else is shown as `?`. Arithmetic only counts as a step if it affects what's written or read, so `f.Low = f.A & 15` is passed over once `f.A` has been read.

A check that the record has no part in is marked "version refused" if it fails, and is a `?` if it can't be worked out. That includes comparing errors or structs, and testing the counter of a loop with a fixed count. **A reader's record is taken to be empty at first,** so it also includes a check on a field that hasn't been read.

An index or a slice that may be past the end of its list is a `?`. So is reading a field past a list's length, unless the reader keeps the longer slice.

If two groups have different counts, and either has a `?` that may end it early, such as a `break`, or skip its rounds, as a `continue` may, their row is "not interpreted".

A `bool` from any other function is an ordinary value, so a check in there that returns `false` early is shown as `?`. Other results, such as status numbers, aren't looked at.

[NOTES.md](NOTES.md) has the finer rules, for this section and the next ones.

## Floats
A field may be in the stream as a number, or as a float's bits, by `math.Float32bits`, `math.Float64bits` and their `frombits`. If just one side handles it as a float's bits, or the two do so for floats of different widths, its row is marked "different encoding", after any other marks that it has.

**A helper of 32 or 64 bits whose value is a float is taken to handle its bits.** If it really writes a fixed-point number through another helper, leave it out of the table, and it will be followed.

## Packed words
A word is a fixed-width number that one helper call handles. A writer may build it with `|`, constant left shifts, masks and conversions, and a reader may take it apart with constant shifts, masks and conversions. Each part is then a row, and is compared like any other field. This is `w.U8(bit(f.Gear)<<2 | bit(f.Flaps)<<1 | bit(!f.Stall))` against a reader with two mistakes:

       bit  writer  size   line    |  bit  reader    size   line
         0  = 0     5 big  a.go:4  |    0  (unused)  5 big  a.go:8
    >    5  Gear    1 big  a.go:4  |    5  Flaps     1 big  a.go:8  swapped
    !    6  Flaps   1 big  a.go:4  |    6  Gear      1 big  a.go:8  swapped
    !    7  !Stall  1 big  a.go:4  |    7  Stall     1 big  a.go:8  inverted

- A part is a field, a constant, a count or the version. It has the bits that its mask, its types and the word leave it.
- A writer's unmasked part is assumed to fit below the next part or fixed 1 bit. If it may be negative, it overlaps everything above it.
- A boolean is one bit. The writer sets it in a branch, or makes it 1 or 0 by a branch or a function, and the reader uses `==` or `!=`. `!Stall` is 1 when `Stall` is false. Opposite `Stall` it's marked `inverted`, also outside a packed word.
- Parts have their word's order, or else `big`. A `big` word is listed from its highest bit down, and a `little` one from its lowest up.
- Bits that the writer fixes are a constant, and those that the reader never uses are `(unused)`. Both are divided where the other side's rows are.
- Zeros just above a writer's part count as that part's, as far as the reader's field there reaches. A reader that masks away some of the writer's part differs.
- But they don't if a shift has pushed the part's high bits out of its type. If `A` has 8 bits, `uint16(f.A<<4)` leaves it 4, and the reader has to take just those.
- Only one side need pack. A part matches a helper call of the same size and order. A helper with no order is a "different byte order", unless it skips or handles a whole byte.
- A number that neither side shifts, masks or combines is one row, and so is a word that the reader keeps whole, even scaled, as in `f.N = b / 16`.

The whole word is one `?` if:
- two parts share a bit
- a mask has gaps, or a shift or a mask isn't constant
- parts are joined by `+` or `^`
- a field is split over several parts or words, or the writer shifts it right
- a part has a type from another package, or can't be interpreted for another reason

## Padding to a boundary
`write W.Align align:8` describes a helper that pads to the next multiple of 8 bits from the record's start, and `read` one that skips there. **A record is taken to start on a boundary.** The helper carries no field, and has no arguments but its stream and its boundary. A call whose boundary isn't a constant above 0 can't be interpreted.

- Where the call has an offset, it's like any padding or skip that reaches the boundary: an `(unused)` row, or no row if it's there already. Each side goes by its own offsets, in each version.
- Where it has none, it's an `(unused)` row of size `to 8`. That only matches the same boundary, and is a "different size" opposite another one, or other padding. **A side that lacks such a row differs, even if the stream happens to be on the boundary already.**
- In a group with a fixed count, it's also `to 8` unless it's known to pad by the same amount in every round. It's then a variable-length part, with no offsets after it.
- But if such a `to 8` would be marked ahead of a difference in the group's first round, the call keeps that round's size. The group's `}` then has the size `varies`, and no offsets after it.

## Missing constants
If the named fields that both sides have come in the same order, and one side has a constant more often than the other, the surplus is marked missing. It's chosen so that the rest stay in order where they can. There are three exceptions:
- If the surplus is opposite a constant that its own side never has, or opposite padding or the version, the two share a row, as a "different field". So do an extra named field and a constant that the other side never has.
- If the reader has as many spare skips as the writer has spare constants and padding, they're taken to be meant for each other, and are marked `swapped` if they're in different places.
- If the named fields are out of order, or more than 500 constants are missing or out of place, a missing constant may be marked `swapped` with an equal one. Beside other differences, so may a missing group, or a repeat of a named field.

## The proofs in full
These rules are about layouts, which are the two lists of steps that are printed side by side. A part of a word counts as a field.

**The verdict**
- Two layouts match exactly when each step matches the one opposite, and otherwise the verdict names the first that doesn't.
- That verdict is "can't tell" if either step there is a `?`. Otherwise it's a difference, except that it may be "can't tell" for two groups if one may end early.
- The exit code that's worked out is 0 exactly when every version of every pair matches. It's 1 exactly when one differs, and otherwise 3.
- A layout never matches if it has a refusal, a `?`, or a `}` that `varies`.
- A layout matches itself if it has none of those, each field is named, a constant or padding, and each count is fixed or names a field.

**If layouts match**
- Each named field is read into the same place. The version counts as a place of its own, and it's only tested that both records keep it in the same field.
- The one exception is a reader that takes the version from no field. It may check the version against a constant that equals it, but not skip it.
- Each field has the same number of bits on both sides, or the same delimited encoding, or the same count of bytes, or the same boundary. Each group has the same count of rounds.
- Such a count is the same fixed number, or else the reader takes it from the very field that the writer put it in. That assumes that no two of the reader's fields end up in one place.
- Padding is skipped. A constant is skipped, or checked against the same value. If both sides hold a named field to a constant, it's the same one. Constants are compared as numbers, and not as bits, so this doesn't show that the reader's check passes.
- Nothing is written big-endian and read little-endian, or the other way round, unless it's skipped. If just one side gives an order, the field has at most 8 bits, or exactly 8 if it's part of a word. That doesn't show that both sides use the same bits of that word.
- A boolean that's recorded as inverted on one side is on the other too.
- A field that's recorded as a float's bits on one side is on the other too, for a float of the same width.

**Swaps**
- Layouts in which two named fields have traded places never match, and the verdict names a place no later than the first of the two.
- Nor do they match if the reader keeps the version, and it has traded places with a constant that the reader checks, even one that equals it.
- If the reader has two named fields in the opposite order, at least one of them is marked `swapped` on both sides, whatever other differences or `?` steps there are. That's for fields that each side has once, and that the reader doesn't also use for another of the writer's fields or constants. It isn't always both: for A B C against C B A, B isn't marked.

**Offsets**, of up to 2^56 bits
- A fixed-width field moves the offset on by its width.
- A group with a fixed count moves it on by that count times its first round's length, unless its `}` `varies`. That every round is as long as the first is only tested.
- No offset is given after a variable-length part, or after a `?` that has no size. Offsets go on after a `?` whose width is known, such as `w.U16(f.C^7)`.
- Both sides have the same offsets up to the first difference, given that their groups are properly nested.

**Words**
- When a word is divided, each of its bits is in exactly one row, and the rows' sizes add up to its width. That no part reaches past its word is checked on every call.

**Padding to a boundary**
- A call that's given a size ends on the first multiple of its boundary at or after its offset. In a group, that's for the first round.
- Working out those sizes resizes nothing else, and gives none to a call that has no offset. What's done next is only tested: leaving out calls of size 0 and groups that have nothing else, and marking a `}` as `varies`.

**The rows**
- They have each step of both layouts once, in order.
- A row is marked exactly when it isn't two steps that match, and the first marked row is the one that the verdict names.

## The tests in full
These jobs are only tested:
- Reducing a function to its layout. That includes noticing every step that can't be interpreted and every group that may end early, nesting the groups, and leaving one field in each place.
- Which bits each part has, whether a boolean is inverted, and whether a field is a float's bits. So is what each of a word's rows holds, their order, and which of the other side's rows divide them.
- Which calls pad by the same amount in every round of a group, and so which are given a size. So is that two sides which have matched so far, and then pad to the same boundary, match there too. src/padding.tests checks both on random layouts, against a model that runs every round.
- Which mark a row gets, beyond the rule above. If one side only leaves things out, they're marked missing. So is a surplus constant, as described above.
- That a version which is always rejected is recorded as a refusal, or has a `?`.
- That two groups with different counts do get "can't tell" when one may end early, and that a reader for one version does match in that version.
- That a list is long enough for what's read into it.
- Reading the table, and printing.

test/against_go.py runs 400 random pairs in Go itself, with up to three mistakes in each. They have numbers of several types, constants, padding, delimited values and nested groups. Their version is a parameter or in the stream, and the stream is a parameter or their own. It checks the verdicts, both sides' offsets, the first difference and the swaps against what really happened. About three pairs in ten also get a step that can't be interpreted, from a list of some 40 kinds, and that has to be shown in just the versions that reach it.

test/packed_words.py runs 400 random pairs with packed words in Go, with a mistake in half of them. It checks every row against the bits that were really written and read. A pair with no mistake has to agree, one that agrees has to survive the round trip, and swapped parts have to be marked.

test/unusual_go.py runs some 3,400 small pairs, in families that each vary one thing, such as checks on the version, checks on unread fields and counters, nil errors, ignored calls, shifts, floats, shared buffers and lists that are too short. A version that's said to match has to survive a round trip in Go, and one that's said to differ mustn't. In some families, "can't tell" is wrong too. Any other Go is only covered by the examples in the .tests files of src/reduce, which test the tracing, and of src/command, which test the whole command.

`stet prove --thorough` checks the proofs, and `stet test --thorough --scripts` runs all the tests.
