# Writer and Reader Agreement

Finds the first place where a hand-written Go encoder and its decoder stop agreeing. It reduces each function to a layout, compares the two for each declared version, and prints them side by side. It doesn't run the package.

Building it needs Go 1.23 or later and a C compiler. Keep the folder `main.foreign` beside the program.

    stet build
    tmp/main example/helpers.txt example/recorder

Among the rest ([example/expected.txt](example/expected.txt)), that prints:

    Version 2: the first difference is at bit 52: swapped
       bit  writer                 size    line         |  bit  reader                 size    line
         0  = 0xfd01               16 big  frame.go:21  |    0  = 0xfd01               16 big  frame.go:38
        16  <version> = 2          4 big   frame.go:22  |   16  <version> = 2          4 big   frame.go:41
        20  Time                   32 big  frame.go:23  |   20  Time                   32 big  frame.go:41
    >   52  Pitch [v2]             16 big  frame.go:25  |   52  Roll [v2]              16 big  frame.go:43  swapped
    !   68  Roll [v2]              16 big  frame.go:26  |   68  Pitch [v2]             16 big  frame.go:44  swapped

`>` is the first difference, `!` is a later one, and `[v2]` marks a part that only some versions have. Sizes are in bits. Inside a group with a fixed count, offsets are those of the first round.

| Exit code | Meaning |
|-|-|
| 0 | Every pair agrees, in every version |
| 1 | A pair differs |
| 2 | The table or the package can't be read, or the output can't be written |
| 3 | No pair is known to differ, but one has a step that can't be interpreted |

## The table
See [example/helpers.txt](example/helpers.txt). A method is written `Type.Method`, and `#` starts a comment.

| Line | Meaning |
|-|-|
| `write FUNCTION WIDTH [big\|little]` | A helper that writes its argument, or padding if it has none |
| `read FUNCTION WIDTH [big\|little]` | A helper that returns a value, fills in a pointer or a `[]byte`, or else skips |
| `ignore FUNCTION` | It changes neither the layout nor the record, like `Writer.Flush` or `log.Printf` |
| `versions 1 2 3` | The versions to compare |
| `version-in version Frame.Version` | The variables, parameters and struct fields that hold the version. One that the package doesn't have is an error |
| `pair WRITER READER [VERSION...]` | Two functions to compare, with their own versions if they have any |

Returning an ignored call's error untested can't be interpreted, unless the call is given the stream itself, the record itself or a nil error, as in `return w.Flush()` and `return wrap(r.err)`. **Every other ignored call is taken to succeed, even one that validates the record or panics.** So a version that such a call refuses can still be said to match.

A helper's receiver, or else its first parameter, is the stream. A number of more than 8 bits, or whose width is an argument, needs an order.

| WIDTH | Meaning |
|-|-|
| `16` | That many bits |
| `arg2` | As many bits as its second argument, not counting a receiver |
| `arg1*8` | As many bytes as its first argument |
| `bytes` | The length of the string or `[]byte` that it's given |
| `delimited:varint` | A value that marks its own end. Both sides have to use the same name |
| `align:8`, `align:arg1`, `align:arg1*8` | [Padding](#padding-to-a-boundary), up to the next multiple of that many bits, or bytes for `*8`. It takes no order |

## What it can interpret
- Variables, pointers, struct literals, and calls of the package's own functions.
- Conversions, and scaling a field by constants.
- [A float's bits](#floats).
- [Packed words and booleans](#packed-words).
- [Padding to a boundary](#padding-to-a-boundary).
- `if` and `switch` on the version.
- Checks that return an error or panic, such as for a magic number.
- Checks that return `false`, where a pair's own writer or reader has a last result of type `bool`. That includes `return f, f.Version == 1`.
- `range` loops and `for i := 0; i < n; i++`, with `make` or `append`.
- A stream that's a parameter, or that the function makes for itself.

Anything else is shown as `?`, with its line and the reason. That includes fields whose presence depends on a flag, checksums, `defer`, closures, and most calls into other packages. Arithmetic only counts as a step if it affects what's written or read, so `f.Low = f.A & 15` is passed over once `f.A` has been read.

A check that the record has no part in is marked "version refused" if it fails, and is a `?` if it can't be worked out. That includes comparing errors or structs, and testing the counter of a loop with a fixed count. **A reader's record is taken to be empty at first,** so it also includes a check on a field that hasn't been read.

An index or a slice that may be past the end of its list is a `?`. So is reading a field past a list's length, unless the reader keeps the longer slice.

If two groups have different counts, and either has a `?` that may end it early, such as a `break`, or skip its rounds, as a `continue` may, their row is "not interpreted".

A `bool` from any other function is an ordinary value, so a check in there that returns `false` early is shown as `?`. Other results, such as status numbers, aren't looked at, so a version that's refused by one after its last field can still be said to match.

## Floats
A field may be in the stream as a number, or as a float's bits, by `math.Float32bits`, `math.Float64bits` and their `frombits`. If just one side handles it as a float's bits, or the two do so for floats of different widths, its row is marked "different encoding", after any other marks that it has.

**A helper of 32 or 64 bits whose value is a float is taken to handle its bits.** If it really writes a fixed-point number through another helper, leave it out of the table, and it will be followed.

## Packed words
A word is a fixed-width number that one helper call handles. A writer may build it with `|`, constant left shifts, masks and conversions, and a reader may take it apart with constant shifts, masks and conversions. Each part is then a row, and is compared like any other field. This is `w.U8(bit(f.Gear)<<2 | bit(f.Flaps)<<1 | bit(!f.Stall))` against a reader with two mistakes:

       bit  writer  size   line    |  bit  reader    size   line
         0  = 0     5 big  a.go:4  |    0  (unused)  5 big  a.go:8
    >    5  Gear    1 big  a.go:4  |    5  Flaps     1 big  a.go:8  swapped
    !    6  Flaps   1 big  a.go:4  |    6  Gear      1 big  a.go:8  swapped
    !    7  !Stall  1 big  a.go:4  |    7  Stall     1 big  a.go:8  inverted

- A part is a field, a constant, a count or the version. It has the bits that its mask, its types and the word leave it.
- **A writer's unmasked part is assumed to fit below the next part or fixed 1 bit.** So `f.A<<5 | f.B` can agree, even though a `B` of 32 would change `A`. If it may be negative, it overlaps everything above it.
- A boolean is one bit. The writer sets it in a branch, or makes it 1 or 0 by a branch or a function, and the reader uses `==` or `!=`. `!Stall` is 1 when `Stall` is false. Opposite `Stall` it's marked `inverted`, also outside a packed word.
- Parts have their word's order, or else `big`. A `big` word is listed from its highest bit down, and a `little` one from its lowest up.
- Bits that the writer fixes are a constant, and those that the reader never uses are `(unused)`. Both are divided where the other side's rows are.
- Zeros just above a writer's part count as that part's, as far as the reader's field there reaches. A reader that masks away some of the writer's part differs.
- But they don't if a shift has pushed the part's high bits out of its type. If `A` has 8 bits, `uint16(f.A<<4)` leaves it 4, and the reader has to take just those.
- Only one side need pack. A part matches a helper call of the same size and order. A helper with no order is a "different byte order", unless it skips or handles a whole byte.
- A number that neither side shifts, masks or combines is one row, and so is a word that the reader keeps whole, even scaled, as in `f.N = b / 16`.

The whole word is one `?` if:
- two parts share a bit
- a mask has gaps, or a shift or a mask isn't constant
- parts are joined by `+` or `^`
- a field is split over several parts or words, or the writer shifts it right
- a part has a type from another package, or can't be interpreted for another reason

Fields whose presence depends on a flag still can't be interpreted. [NOTES.md](NOTES.md) has the finer rules.

## Padding to a boundary
`write W.Align align:8` describes a helper that pads to the next multiple of 8 bits from the record's start, and `read` one that skips there. **A record is taken to start on a boundary.** The helper carries no field, and has no arguments but its stream and its boundary. A call whose boundary isn't a constant above 0 can't be interpreted.

- Where the call has an offset, it's like any padding or skip that reaches the boundary: an `(unused)` row, or no row if it's there already. Each side goes by its own offsets, in each version.
- Where it has none, it's an `(unused)` row of size `to 8`. That only matches the same boundary, and is a "different size" opposite another one, or other padding. **A side that lacks such a row differs, even if the stream happens to be on the boundary already.**
- In a group with a fixed count, it's also `to 8` unless it's known to pad by the same amount in every round. It's then a variable-length part, with no offsets after it.
- But if such a `to 8` would be marked ahead of a difference in the group's first round, the call keeps that round's size. The group's `}` then has the size `varies`, and no offsets after it.

## What it doesn't compare
Range checks, scales, signs and values that are cut short aren't compared. So a pair can agree even though:
- the reader rejects `A > 3`, and the writer allows it
- the writer multiplies by 10, and the reader divides by 100
- one side takes a number as signed, and the other doesn't
- a writer's mask drops a value's high bits, or a conversion does where neither side packs or before the writer shifts it
- only part of an array is copied, or a count doesn't fit in its field

## Missing constants
If the named fields that both sides have come in the same order, and one side has a constant more often than the other, the surplus is marked missing. It's chosen so that the rest stay in order where they can. These limits remain:
- If the surplus is opposite a constant that its own side never has, or opposite padding or the version, the two share a row, as a "different field". So do an extra named field and a constant that the other side never has.
- If the reader has as many spare skips as the writer has spare constants and padding, they're taken to be meant for each other, and are marked `swapped` if they're in different places.
- If the named fields are out of order, or more than 500 constants are missing or out of place, a missing constant may be marked `swapped` with an equal one. Beside other differences, so may a missing group, or a repeat of a named field.

## What's proved
These rules are about layouts, which are the two lists of steps that are printed side by side. A part of a word counts as a field. **That a layout is true to its Go function is only tested**, and [REVIEWS.md](REVIEWS.md) has pairs that agree and yet fail in Go.

**The verdict**
- Two layouts match exactly when each step matches the one opposite, and otherwise the verdict names the first that doesn't.
- That verdict is "can't tell" if either step there is a `?`. Otherwise it's a difference, except that it may be "can't tell" for two groups if one may end early.
- The exit code that's worked out is 0 exactly when every version of every pair matches. It's 1 exactly when one differs, and otherwise 3.
- A layout never matches if it has a refusal, a `?`, or a `}` that `varies`.
- A layout matches itself if it has none of those, each field is named, a constant or padding, and each count is fixed or names a field.

**If layouts match**
- Each named field is read into the same place. The version counts as a place of its own, and it's only tested that both records keep it in the same field.
- The one exception is a reader that takes the version from no field. It may check the version against a constant that equals it, but not skip it.
- Each field has the same number of bits on both sides, or the same delimited encoding, or the same count of bytes, or the same boundary. Each group has the same count of rounds.
- Such a count is the same fixed number, or else the reader takes it from the very field that the writer put it in. That assumes that no two of the reader's fields end up in one place.
- Padding is skipped. A constant is skipped, or checked against the same value. If both sides hold a named field to a constant, it's the same one. Constants are compared as numbers, and not as bits, so this doesn't show that the reader's check passes.
- Nothing is written big-endian and read little-endian, or the other way round, unless it's skipped. If just one side gives an order, the field has at most 8 bits, or exactly 8 if it's part of a word. That doesn't show that both sides use the same bits of that word.
- A boolean that's recorded as inverted on one side is on the other too.
- A field that's recorded as a float's bits on one side is on the other too, for a float of the same width.

**Swaps**
- Layouts in which two named fields have traded places never match, and the verdict names a place no later than the first of the two.
- Nor do they match if the reader keeps the version, and it has traded places with a constant that the reader checks, even one that equals it.
- If the reader has two named fields in the opposite order, at least one of them is marked `swapped` on both sides, whatever other differences or `?` steps there are. That's for fields that each side has once, and that the reader doesn't also use for another of the writer's fields or constants. It isn't always both: for A B C against C B A, B isn't marked.

**Offsets**, of up to 2^56 bits
- A fixed-width field moves the offset on by its width.
- A group with a fixed count moves it on by that count times its first round's length, unless its `}` `varies`. That every round is as long as the first is only tested.
- No offset is given after a variable-length part, or after a `?` that has no size. Offsets go on after a `?` whose width is known, such as `w.U16(f.C^7)`.
- Both sides have the same offsets up to the first difference, given that their groups are properly nested.

**Words**
- When a word is divided, each of its bits is in exactly one row, and the rows' sizes add up to its width. That no part reaches past its word is checked on every call.

**Padding to a boundary**
- A call that's given a size ends on the first multiple of its boundary at or after its offset. In a group, that's for the first round.
- Working out those sizes resizes nothing else, and gives none to a call that has no offset. What's done next is only tested: leaving out calls of size 0 and groups that have nothing else, and marking a `}` as `varies`.

**The rows**
- They have each step of both layouts once, in order.
- A row is marked exactly when it isn't two steps that match, and the first marked row is the one that the verdict names.

## What's only tested
- Reducing a function to its layout. That includes noticing every step that can't be interpreted and every group that may end early, nesting the groups, and leaving one field in each place.
- Which bits each part has, whether a boolean is inverted, and whether a field is a float's bits. So is what each of a word's rows holds, their order, and which of the other side's rows divide them.
- Which calls pad by the same amount in every round of a group, and so which are given a size. So is that two sides which have matched so far, and then pad to the same boundary, match there too. src/padding.tests checks both on random layouts, against a model that runs every round.
- Which mark a row gets, beyond the rule above. If one side only leaves things out, they're marked missing. So is a surplus constant, as described above.
- That a version which is always rejected is recorded as a refusal, or has a `?`.
- That two groups with different counts do get "can't tell" when one may end early, and that a reader for one version does match in that version.
- That a list is long enough for what's read into it.
- Reading the table, and printing.

test/against_go.py runs 400 random pairs in Go itself, with up to three mistakes in each. They have numbers of several types, constants, padding, delimited values and nested groups. Their version is a parameter or in the stream, and the stream is a parameter or their own. It checks the verdicts, both sides' offsets, the first difference and the swaps against what really happened. About three pairs in ten also get a step that can't be interpreted, from a list of some 40 kinds, and that has to be shown in just the versions that reach it.

test/packed_words.py runs 400 random pairs with packed words in Go, with a mistake in half of them. It checks every row against the bits that were really written and read. A pair with no mistake has to agree, one that agrees has to survive the round trip, and swapped parts have to be marked.

test/unusual_go.py runs some 3,400 small pairs, in families that each vary one thing, such as checks on the version, checks on unread fields and counters, nil errors, ignored calls, shifts, floats, shared buffers and lists that are too short. A version that's said to match has to survive a round trip in Go, and one that's said to differ mustn't. In some families, "can't tell" is wrong too. Any other Go is only covered by the examples in src/reduce/reduce.tests.

The table is taken at its word: the helpers' own bodies aren't checked.
