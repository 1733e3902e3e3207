# Notes

## Open questions
- SPEC.md doesn't say what makes two fields the same field. Here it's the place in the record that the writer takes a value from, and that the reader leaves it in, such as `Samples[i].Value`.
- SPEC.md doesn't say where versions and pairs are declared. Here they're in the table, with the helpers.

## Rules that must always hold
1. Two fields of equal width in swapped order are always reported.
2. Offsets are exact in bits up to the first variable-length part, and none is given after it.
3. A pair containing a step that the command can't interpret is never said to agree.
4. If a pair is said to agree, the reader takes each field from where the writer put it, with the same width and byte order, in every declared version.
5. The place that's reported is the first one where the two stop agreeing.
6. The side-by-side view leaves out no step of either function.
