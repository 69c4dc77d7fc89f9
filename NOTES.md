# Notes

## Open questions
None.

## Rules that must always hold
With `--only`, these are about the named fields. Without it, every field counts as named.

1. **Preservation.** A value is called preserved only if its final decimal value equals the original
   exactly.
2. **Blame.** Every value that isn't preserved is blamed on a stage. That stage did change it, and
   can't hold the original.
3. **Collisions.** Distinct identifiers that become equal are always reported together.
4. **Comparisons.** No comparison changes its answer on the planned chain without being reported, and
   one is said never to change its answer only if each of its rows gives the original answer at every
   stage. A left-out field's comparisons stay out of those findings, even with a named field on the
   right.
5. **Recommendations.** Every recommended format has passed the rehearsal on all of the supplied
   values, and no narrower one on offer passes, unless that's a sized decimal of over 38 digits.
   - Its chain has the planned format at every fixed stage, and just the plan's stages if any is fixed.
   - That whole chain preserves the values, merges no identifiers and loses no identifier's leading
     zeros or fragile spelling.
   - It changes no comparison's answer at an open stage, even a left-out field's, while the other
     field keeps its original values. If it reverses one against the other field's planned chain, at
     an open stage of the plan, it comes with a warning.
   - Its type has the room that the field asks for.
6. **Sections.** Every named field gets its section, just as a run of the whole plan would print it.
   A field that's left out is counted, and is never listed as failed.
7. **The verdict.** It's `PASSED` just when at least one value was rehearsed, every value is
   preserved, and no identifier collides, or loses leading zeros or a fragile spelling.

## Other rules
### The dataset
- Spaces around a name in the header are ignored, so a plan names the column without them. Spaces
  around a cell are ignored too, even in quotes.
- A header that repeats a name is refused, even if the plan doesn't use that column. Several columns
  may have no name, and `""` in a plan means the first of them.
- A dataset that isn't well-formed CSV is refused, whichever columns are needed.
- Columns that the plan doesn't name may be in any encoding that extends ASCII, such as Latin-1.
- An empty cell isn't a value. Any other that's needed has to be a decimal number, with an exponent of
  at most 18 digits, so `inf` and `0x10` stop the run too. The message has the line and the column.
- A field with no values gets no recommendation. Values in a column that's only read for a comparison
  don't count toward a verdict.
- -0 equals 0.

### The plan
- A mistake in the plan, even in a left-out field, is reported before an unknown name in `--only`, and
  that before the dataset is read.
- A plan is refused if a threshold is spelled just like one of its fields' names, as `2024` could be.
  `2024.0` is then the number.
- A plan that fixes an unknown stage is refused. A stage may be listed twice in `"fixed"`, and every
  stage may be fixed.
- A headroom is written as a JSON integer, so `2.0`, `"2"` and `null` are refused.
- Plain `decimal` can't be a stage's format.

### `--only`
- A name is spelled as it is in the plan. The sections are in the plan's order, and a line such as
  `1 field left out` comes before the verdict.
- A field that has a named one on the right of a comparison isn't needed if the named one has no offer
  to try, because `"offered"` is empty or no storage type can change.
- Which columns are needed is decided from the plan alone, so a named field with no values still needs
  those that it's compared with.

### Damage
- Among the stages from which a value never recovers, the one that's blamed is the first whose value
  no longer rounds to the original, with an exact tie counted as lost. It's rounded at the original's
  last significant digit, or further along if that's where the final value is first off by more than
  a tie. Trailing zeros aren't significant. If that stage can hold the original exactly, the same
  question is asked of the stages before it.
- A stage's value is shown to 24 significant digits, or the original's number if that's more, and
  then `...`. Every digit is compared.

### Identifiers
- A rejected value goes no further. From there on it collides with nothing. Infinities of one sign
  do collide.
- A group of colliding identifiers is listed where it forms, and again at each stage where it grows.
- A spelling has leading zeros if, after any sign, it begins with 0 and another digit. It's fragile if
  it has a plus sign, an exponent, a point without a digit on each side or places that end in 0, or if
  it's `-0`. No other spelling is taken to be lost.
- Either is lost at the first stage that isn't `text` or `exact`. Only preserved values are counted,
  and one that has both is counted for its leading zeros.

### Comparisons
- A line with an empty cell on either side is left out.
- A row that changes its answer isn't also counted as losing it. Lost answers are listed second.
- An answer is always set against the originals'. So an offer is refused if an open stage only passes
  on an answer that a fixed stage changed, and a warning is given even if the planned chains change
  that answer as well.
- A field that's compared with itself never changes its answer.
- Warnings come before the refusals, and a comparison that's listed twice gets two. Each names the
  first line that's reversed, and that line's first such stage. A stage that the offer adds isn't
  judged for a warning, and a rejected value causes none.

### Offers
- The narrowest offer is the one with the fewest bytes. Of two of the same width, the one that's listed
  first wins.
- An offer takes the place of the storage type at every open stage. So `double -> %.2f -> text`
  preserves 19.99, yet `double` is refused for it, since it would replace the final `text` too, unless
  that's fixed.
- When no stage is fixed, an offered storage type is put at the start of a chain that has none, and
  an offered export at the end of a chain that has none.
- When any stage is fixed, an offer's export is dropped, from its name too, if the field has no export
  at an open stage. If it has no storage type at one, no offer is tried, and the advice is
  `no storage type can change`.
- Offers that are the same once they're sized, or once their exports are dropped, are each tried and
  listed.
- A refusal gives the first of these that applies: damage, a collision, lost leading zeros, a lost
  fragile spelling, a changed answer with the field on either side, even one that changes back, and
  no room.

### Sizes and room
Over all of a field's values, with exponents applied, W is the most digits before the point, without
leading zeros. S is the most places as written, so `20.00` and `0.00` have two, `1.50e1` one and `1e3`
none. A zero has no digits before the point. N is the headroom, or 0.

- Plain `decimal` becomes `decimal(P,S)`, where P is W + N + S, and at least 1. It's then named, ordered
  and rehearsed like any other offer. If P is over 38, it's refused untried when its turn comes. That
  limit doesn't apply to a decimal that the plan sizes.
- A field without headroom isn't judged for room. With it, these formats have room:
  - An integer type, if every value times 10 to the N is within its range, unrounded.
  - A decimal, if it has at least W + N digits before the point.
  - `float` if W + N + S is at most 6, and `double` if it's at most 15.
  - `text` and `exact` always.
  - Any other export if W + N + S is at most 15, and also at most P for `%.Pg`, or P + 1 for `%.Pe`.
    So `%.0g` never has room, although it prints one digit.
- The planned stages without room, fixed or open, are listed just before the advice.
