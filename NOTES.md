# Notes

## Rules that must always hold
1. Two fields or parts of equal width in swapped order are always reported, even single bits, and also when they're the version and a constant.
2. Offsets are exact in bits up to the first variable-length part, and none is given after it.
3. A pair containing a step that the command can't interpret is never said to agree.
4. If a pair is said to agree, then in every declared version the reader keeps each field and part, and takes it from the very bits where the writer put it, with the same width and byte order. No boolean comes back inverted, and the reader treats bits as a float's only if the writer does.
5. The place that's reported is the first one where the two stop agreeing.
6. The side-by-side view leaves out no step of either layout. Every bit of a word is in exactly one row, so its rows' sizes add up to its width.
7. A version that either function always rejects, by an error, a panic or `false`, is never said to match.
8. Two sides that have matched so far, and then pad to the same boundary, match there too.

The rules below are those that neither SPEC.md nor README.md gives.

## The package and the table
- Calls of `errors.New`, `fmt.Errorf`, `fmt.Sprintf` and package `math` are accepted. But `fmt` may call a method such as `String`, so a struct, pointer or list that has one, or an interface, can only be formatted on the way to rejecting a record, unless the table ignores the call.
- Test files, and files that `go build` would leave out on this machine, aren't read. `int` is taken to have 64 bits. go.mod isn't read, and each round of a loop has its own variables, as from Go 1.22.
- In `version-in`, a field goes by the type that declares it, and not by an alias or a type that embeds it. An imported name, such as `config.Version`, counts if the package uses it.
- A function has one record: a writer's one struct, pointer, slice or array parameter, or a reader's one pointer parameter or result of such a type. If there are two and one is the receiver, it's the other.
- A function that makes its own stream can't be interpreted in a version in which it calls no helper. That stream only holds the version if it's made with it.
- Code is left out if no declared version reaches it, or if it only runs after a helper has failed.

## Fields and marks
- A reader may skip a constant or padding of the same width. Skipping a field of the record, or overwriting it unused with a later one, counts as missing it. A field that's used and then overwritten gives what a local variable in its place would. A check on it counts as a use, and so does a `?` with no size before it's overwritten. What was done with the value before it was stored doesn't.
- Where neither packs, the two sides have to cut the stream into the same fields. One skip over two fields, or one `bytes` helper against a loop of single bytes, is a difference. A call that uses 0 bits isn't a field.
- Only a row that has the same field on both sides can be a "different encoding". Two casts that undo each other count as none.
- A part's size is compared, though values that are cut short otherwise aren't.
- Marks after a `?` are a best guess. A swap inside code that can't be interpreted is reported as CAN'T TELL, and may have no `swapped` mark.

## The version
- Only one field of a record can be the version. One side may leave it out of its record, but if both have it there, it has to be in the same place. A writer's constant matches a reader's version field in the version that it equals.
- A reader that only checks the version against a constant has a different field in the versions that don't equal it. Keeping the version in a field that isn't a holder is a difference.
- A number isn't taken to come from the version if the version only chooses it, by a branch, a loop's count or an index into a local list.

## Checks and refusals
- A function that rejects every record of a version refuses it. That's a difference, even if both sides do. So is a panic in every round of a group. A check that rejects an unsigned number for being at least 0 rejects every record.
- An `error` only rejects a record as a function's last result. A pair's own function rejects one by `false` even if that result's type has another name.
- Reading through a nil pointer, or an item of a nil list, is a panic, and so is dividing an integer by 0. One that `&&` or `||` keeps some records from is a check.
- A rejection after a `?` is only a guess, and isn't a refusal. But if a reader returns no record there, as in `if f.A < 9 { return f, true }; return nil, false`, none of its fields can be interpreted.
- A branch on a field that the reader hasn't read yet can't be interpreted, unless it's a check.
- A check that neither the record nor the stream has a part in can't be worked out if it's like `version > newest` with a package's variable, `known[version]`, `version&1 == 0` or `n > cap(buf)` with a fixed capacity. A parameter other than the record only counts as independent of it where it's used with the version, or with something that's worked out from the version. So `version+1 > limit` and `limit > 0 && version > limit` can't be interpreted, but `limit > 3` passes as a check. A number in a stream that's a parameter counts as one too, but the stream's bytes don't.
- Errors, structs, arrays and strings that the record has no part in are compared as Go would. An error that `errors.New` or `fmt.Errorf` made in the package differs from every other named one. Two imported errors with different names may be equal, and so may other values in interfaces that look alike, so a check on those can't be interpreted.
- The counter of a group with a fixed count doesn't depend on the record, and nor does a number that's only added up beside it. A check on one is only worked out if it compares the counter itself with a number, and every round gives the same answer. With a count from the record, it's a range check. So is `i == 0 && f.X[i] > 9`, but a check on the counter alone can't be interpreted inside a branch on the record either.

## Errors
- An error from a called function that has a check in it has to be passed on, or the pair can't be interpreted. Nor can it if two checks expect different constants in one field.
- An ignored call's error is tested once it's compared with nil. If a called function returns it untested, or any other error that may not be nil, its caller can't test or return that either.
- As an ignored call's argument, a pointer to the record, or a copy of it, counts as the record itself. A part of the record or of the stream doesn't, even an embedded one. In a reader that returns its record, any value of that type counts. An imported call's result is only known to be an error if it's returned at once.

## Loops and counts
- A loop of up to 8 fixed rounds is written out, and so matches the same fields written by hand. A longer one only matches a loop.
- A loop with no field in it isn't a group. If something in it can't be interpreted, only the `?` is shown.
- A variable count has to be in an earlier field, unscaled. If the writer writes `f.Count` and loops over `len(f.Items)`, that's a difference. It can't be interpreted if it's converted to fewer bits than its field has, unless that side shifts or masks the word too. A delimited field has as many as its helper's type, so that includes `uint16(r.Uvarint())`.
- A `?` may end a group early if it has a `break` out of that loop, a jump to a label or a `return` that isn't known to reject the record, or if the loop's counter or limit is seen to change. So may one that can skip all of a round's fields, as `continue` or `if i < n { … }` can. One that leaves each round some field doesn't count. If that leaves two counts "not interpreted" in the first marked row, the command can't tell.

## Lists
- An index can't be interpreted if it's past a fixed length, or if it's the counter of a loop that may be longer than the list, as after `make([]T, 0, n)`. A count from the record is taken to fit an array, or a list of a fixed length above 0.
- Nor can a slice that ends past its list's capacity, by the same rules, or a `make` whose length is negative or above its capacity. A capacity of `n+4` or `2*n` has room for `n`, unless `n` has also been subtracted from or divided. One that can't be worked out is only taken to be above 0. A list in the writer's record is taken to be long enough, unless a check has fixed its length.
- A field that's read past a list's length, by a slice or by an `append` whose result is dropped, can't be interpreted unless the reader keeps the longer list. Where there's spare capacity, a count from the record isn't taken to fit a fixed length.
- Once `append` has added to a list, older pointers into it can't be followed. Nor can a second list that's built in the same buffer, or an `append` to a list whose length or array isn't known.

## Packed words
- A word that one side only converts, fixes or skips is divided if it's opposite a packed word. So `uint8(r.U16())` is then 8 unused bits and a part. A helper that skips or pads is divided in the same way.
- Whether a word is packed is decided for each version. A constant only counts if it's joined on the spot, as `5<<4 | 1` is, and not by a name. A reader's check is never divided.
- A shift or a mask is constant if it's the same in every run, as an argument or a short loop's counter may be. `&^` is a mask too, and may clear a run of bits in the middle of a word if that splits no part.
- A part may be negative if its type is signed, whatever has been checked. A length isn't, and nor is an unsigned field that's converted, unless it's then subtracted from or scaled by a negative number. A float that's converted to an unsigned type is taken to fit.
- A part that leaves out its field's low bits, as `f.N & 0xf0` does, can only be interpreted if the other side leaves out the same ones, or the writer scales the field. A forgotten shift, as in `f.B<<5` against `f.B = v & 0x3e0`, can't be interpreted.
- A part also counts as cut by its shift if it's a later conversion that drops the high bits, as in `uint8(int(f.A)<<4)`, and it stays cut if it's then masked. It isn't cut if it only loses copies of its sign, or if it's the version or already held to a constant, and that fits.
- Two places that a reader fills from exactly the same bits overlap if it cuts those bits out more than once. Otherwise, or if one is a list's length, they're one part with two names.
- The copies of a sign belong to its part. So `uint16(f.Trim)<<4` has 12 bits, and differs from `int8(v >> 4)`.
- A word is one `?` if any of its parts has an unknown source, or if the reader computes with bits that it neither keeps nor holds to one constant.
- What a reader cuts from a part after storing it, as in `f.Low = f.A & 15`, is passed over. So is what it cuts from a word that it keeps whole or holds to one constant, and that can't be a count or the version.
- A number that's only read into a variable, and that this version does nothing with, is `(unused)`.
- A later `?` with no size may use any bits. So unused bits of a packed word are then `?` if the writer has a field there.
- The two sides of a branch on a boolean may differ in one bit of each number, and may each make one helper call of the same size and order, whose line is the first side's. If they give numbers that differ in more, as 255 and 0 do, the branch can't be interpreted.
- A reader's boolean of several bits has to be compared with 0 or 1, or it can't be interpreted if the writer writes that boolean. A reader may also set a boolean in a branch on such a test.
- A check on bits that include some of the version's, and aren't exactly those, may refuse the version, and can't be interpreted.
- Overlapping parts are named without regard to case, and one with no name is "a constant".
- After the first difference, a word is divided by the word that has its fields, which is a best guess.

## Padding to a boundary
- A call in a group with a fixed count keeps its first round's size if every round is known to start equally far from its boundary. A `bytes` field is known to be whole bytes, and a delimited one isn't. Nothing is known after an inner group that has a `to 8` row, unless its first round ends as far from the boundary as it began. It also keeps that size if the group has a `?` with no size, since later rounds can't be followed.
- A call that reads `to 8` has no offsets after it, even if the record's length could be worked out.
- A call doesn't count as a field that keeps a round from being skipped. A loop that only has calls of size 0 isn't a group.
- A call that only some records make can't be interpreted, even where its size would be 0.
- What the helper returns is an unknown value, and not a field.
- A helper with another argument, such as a byte to fill with, is an error in the table.
