# Notes

## Open questions
None.

## Rules that must always hold
With `--only`, these are about the named fields. Without it, every field counts as named.

1. **Preservation.** A value is called preserved only if its final decimal value equals the original
   exactly.
2. **Blame.** Every value that isn't preserved is blamed on a stage. That stage did change it, and
   can't hold the original.
3. **Collisions.** Distinct identifiers that become equal are always reported together.
4. **Comparisons.** No comparison changes its answer on the planned chain without being reported, and
   one is said never to change its answer only if each of its rows gives the original answer at every
   stage. A left-out field's comparisons stay out of those findings, even with a named field on the
   right.
5. **Recommendations.** Every recommended format has passed the rehearsal on all of the supplied
   values, and no narrower one on offer passes, unless that's a sized decimal of over 38 digits.
   - Its chain has the planned format at every fixed stage, and just the plan's stages if any is fixed.
   - That whole chain preserves the values, merges no identifiers and loses no identifier's leading
     zeros or fragile spelling.
   - It changes no comparison's answer at an open stage, even a left-out field's, while the other
     field keeps its original values. If it reverses one against the other field's planned chain, at
     an open stage of the plan, it comes with a warning.
   - Its type has the room that the field asks for.
6. **Sections.** Every named field gets its section, just as a run of the whole plan would print it.
   A field that's left out is counted, and is never listed as failed.
7. **The verdict.** It's `PASSED` just when at least one value was rehearsed, every value is
   preserved, and no identifier collides, or loses leading zeros or a fragile spelling.

## Other rules
- Spaces around a name in the dataset's header are ignored, so a plan names the column without them.
- A header that repeats a name is refused, even if the plan doesn't use that column. Several columns
  may have no name, and `""` in a plan means the first of them.
- Columns that the plan doesn't name may be in any encoding that extends ASCII, such as Latin-1.
- A field with no values passes, with no recommendation, so long as another named field has some.
  Values in a column that's only read for a comparison don't count.
- Which columns `--only` needs is decided from the plan alone, so a named field with no values still
  needs those that it's compared with.
- A mistake in the plan is reported before an unknown name in `--only`, and that before the dataset is
  read. A dataset that isn't well-formed CSV is refused, whichever columns are needed.
- An empty cell isn't a value, and its row is left out of that column's comparisons. So a comparison
  with no rows left "never changes its answer".
- Any other cell that's needed has to be a decimal number, with an exponent of at most 18 digits. One
  such as `NaN`, `inf`, `0x10` or `1,000` stops the run with its line and column, and no verdict.
- -0 equals 0.
- Among the stages from which a value never recovers, the one that's blamed is the first whose value
  no longer rounds to the original, with an exact tie counted as lost. It's rounded at the original's
  last significant digit, or further along if that's where the final value is first off by more than
  a tie. If that stage can hold the original exactly, the same question is asked of the stages before
  it. Trailing zeros aren't significant, so for `25000000000 -> 24999999488 -> rejected` the `int32`
  is blamed, and not the `float` before it.
- Spaces around a cell are ignored, even in quotes, so `" 7"` and `7` are one identifier.
- A rejected value goes no further. From there on it collides with nothing. Infinities of one sign
  do collide.
- A group of colliding identifiers is listed where it forms, and again at each stage where it grows.
- A threshold is exact, and isn't converted to a stage's format. A plan is refused if a threshold is
  spelled just like one of its fields' names, as `2024` could be. `2024.0` is then the number.
- The narrowest offer is the one with the fewest bytes of storage, and a `decimal(p,s)` is taken to be
  packed, at p/2 + 1 bytes. Of two offers of the same width, the one that's listed first wins.
- An offer takes the place of the field's storage type at every open stage, and the planned exports
  stay unless it names its own. So `double -> %.2f -> text` preserves 19.99, yet `double` is refused
  for it, since it would replace the final `text` too, unless that's fixed.
- When no stage is fixed, an offered storage type is put at the start of a chain that has none, and
  an offered export at the end of a chain that has none.
- A stage may be listed twice in `"fixed"`, and every stage may be fixed.
- At an open stage, a comparison's answer is set against the original's. So an offer is refused if an
  open stage only passes on an answer that a fixed stage changed.
- A warning is set against the original's answer too, so it's given even if the planned chains change
  that answer as well. `--examples` doesn't limit warnings, and a comparison that's listed twice gets
  two.
- Offers that are the same once they're sized, or once their exports are dropped, are each tried and
  listed.
- A zero has no digits before the point, and its places count like any value's: `0.00` has two.
- A sized decimal of over 38 digits is only listed if its turn comes before the recommended offer's.
- `%.0g` never has room, since its P is 0, although it prints one digit.
- A headroom is written as a JSON integer, so `2.0`, `"2"` and `null` are refused.
- A stage's value is shown to 24 significant digits, or the original's number if that's more, and
  then `...`. Every digit is compared.
