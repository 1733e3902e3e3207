# Writer and Reader Agreement

Finds the first place where a hand-written Go encoder and its decoder stop agreeing. It reduces each function to a layout, compares the two for each declared version, and prints them side by side. It doesn't run the package.

Building it needs Go 1.23 or later and a C compiler. Keep the folder `main.foreign` beside the program.

    stet build
    tmp/main example/helpers.txt example/recorder

Among the rest ([example/expected.txt](example/expected.txt)), that prints:

    Version 2: the first difference is at bit 52: swapped
       bit  writer                 size    line         |  bit  reader                 size    line
         0  = 0xfd01               16 big  frame.go:21  |    0  = 0xfd01               16 big  frame.go:38
        16  <version> = 2          4 big   frame.go:22  |   16  <version> = 2          4 big   frame.go:41
        20  Time                   32 big  frame.go:23  |   20  Time                   32 big  frame.go:41
    >   52  Pitch [v2]             16 big  frame.go:25  |   52  Roll [v2]              16 big  frame.go:43  swapped
    !   68  Roll [v2]              16 big  frame.go:26  |   68  Pitch [v2]             16 big  frame.go:44  swapped

`>` is the first difference, `!` is a later one, and `[v2]` marks a part that only some versions have. Sizes are in bits. Inside a group with a fixed count, offsets are those of the first round.

| Exit code | Meaning |
|-|-|
| 0 | Every pair agrees, in every version |
| 1 | A pair differs |
| 2 | The table or the package can't be read, or the output can't be written |
| 3 | No pair is known to differ, but one has a step that can't be interpreted |

## The table
See [example/helpers.txt](example/helpers.txt). A method is written `Type.Method`, and `#` starts a comment.

| Line | Meaning |
|-|-|
| `write FUNCTION WIDTH [big\|little]` | A helper that writes its argument, or padding if it has none |
| `read FUNCTION WIDTH [big\|little]` | A helper that returns a value, fills in a pointer or a `[]byte`, or else skips |
| `ignore FUNCTION` | It changes neither the layout nor the record, like `Writer.Flush` or `log.Printf` |
| `versions 1 2 3` | The versions to compare |
| `version-in version Frame.Version` | The variables, parameters and struct fields that hold the version |
| `pair WRITER READER [VERSION...]` | Two functions to compare, with their own versions if they have any |

A helper's receiver, or else its first parameter, is the stream. A number of more than 8 bits, or whose width is an argument, needs an order.

| WIDTH | Meaning |
|-|-|
| `16` | That many bits |
| `arg2` | As many bits as its second argument, not counting a receiver |
| `arg1*8` | As many bytes as its first argument |
| `bytes` | The length of the string or `[]byte` that it's given |
| `delimited:varint` | A value that marks its own end. Both sides have to use the same name |

## What it can interpret
- Variables, pointers, struct literals, and calls of the package's own functions.
- Conversions, and scaling a field by constants.
- `if` and `switch` on the version.
- Checks that return an error or panic, such as for a magic number.
- `range` loops and `for i := 0; i < n; i++`, with `make` or `append`.
- A stream that's a parameter, or that the function makes for itself.

Anything else is shown as `?`, with its line and the reason. That includes fields that depend on a flag, values that are packed with shifts, checksums, `defer`, closures, and most calls into other packages.

## What's proved
These hold for any two layouts. Getting the layouts from Go source is only tested.

- Two layouts match exactly when each step matches the one opposite, and otherwise the verdict names the first that doesn't. A pair agrees, and the exit code that's worked out is 0, exactly when all the versions match.
- Layouts in which two named fields have traded places never match, and the verdict names a place no later than the first of the two.
- A layout with a step that's recorded as not interpreted never matches.
- If layouts match, each named field of a fixed width is read into the same place with the same width, and above 8 bits with the same byte order.
- A run of fixed fields has offsets that are the sum of their widths, a group with a fixed count is as long as all its rounds, and no offset is given after a variable-length part, or after a `?` that has no size. Offsets go on after a `?` whose width is known, such as `w.U16(f.C&7)`. That's for offsets of up to 2^56 bits.
- The side-by-side rows have each step of both layouts once, in order.

## What's only tested
Reducing a function to its layout, which includes noticing every step that can't be interpreted. So are reading the table, choosing each row's marks, and printing. test/against_go.py runs 200 random pairs, most with a planted mistake, in Go itself, and checks the verdicts, offsets and swaps against what really happened.

The table is taken at its word: the helpers' own bodies aren't checked.
