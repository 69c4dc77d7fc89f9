# Reviews

## 2027-01-08, at 9c3e5e6
**No bug found.**

Tried, on the built program:
- Datasets with a byte-order mark, bare CRs, blank lines, ragged rows, stray and unclosed quotes, cells
  of several lines, NULs and UTF-16. One that was cut short, and one that was joined to itself.
- Plans with repeated or misspelled keys, odd formats and operators, and the largest precisions.
  Values at the limits of `float`, `double` and `int64`, and with exponents of 18 digits.
- `--only` with repeated, unknown, quoted and non-ASCII names, missing columns, and a comparison on
  either side.
- Links, pipes, a slow pipe, closed streams, a full disk, no main.foreign, and the report piped back in.
- 6,726 new cases against test/model.py, which all agreed.
- A million rows of one field (15 s), 200,000 identifiers that all collide (2 s), 200,000 values near
  1e-300 (11 s), 3,000 fields that are compared in a ring (1 s), and 4.5 GB on standard input (7 s).

### For the owner to decide
Each of these is as README.md or NOTES.md says, but could hurt a user. The worst is first.

1. **Taking one recommendation can break a comparison that held.** `paid` and `due` are both 19.99 and
   both `double -> %.2f`, and `paid == due` "never changes its answer". `--only paid` recommends
   `decimal(4,2) exact`. With that in the plan, `paid == due` turns false at the first stage, and the
   same format is still recommended. An offer is tried against the other field's originals, and not
   its planned chain. README.md only warns about taking both fields' recommendations.
2. **An identifier can be respelled and pass.** With `"identifier": true` and `double -> %g`, the
   identifiers `12E3`, `+4420` and `1.10` become 12000, 4420 and 1.1. The verdict is `PASSED`, with no
   warning, and `float %.6g` is recommended. Only lost leading zeros are looked for.
3. **A comparison "never changes its answer" when none of its rows arrive.** `balance` is 100 in
   `int32`, `limit` is 5000 in `int8`, and the comparison is `balance <= limit`. `--only balance` says
   that it never changes its answer, and `PASSED`. Every `limit` was rejected, which only its own
   section would show.
4. **`--only` hides a changed answer that the named field causes.** `balance` and `limit` are both
   19.99, in `decimal(9,2) -> exact` and `float -> %.2f`. The float makes `balance <= limit` false, but
   `--only limit` doesn't mention it. This is the open question in NOTES.md.
5. **A changed answer exits with 0.** 19.99 through `float -> %.2f` makes `>= 19.99` false in the
   float. The report says so, but the verdict is `PASSED`, so a script that reads the exit code misses it.
6. **Headroom ignores exports.** The identifier 123456 with `"headroom": 3` and `int32 -> %g` gets no
   warning, though `%g` keeps six digits. If that export is fixed, `int32 -> %.6g` is recommended.
7. **A column that isn't in the plan can be taken for a number.** The dataset has columns `2023` and
   `2024`, with 16777216 and 16777217, and the plan has just `2024`, in `float`, with `"> 2023"`. The
   report says that `2024 > 2023` never changes its answer, which is true of the number 2023 and false
   of the column. It's only refused if `2023` is one of the plan's fields.
8. **A round value's blame skips the stage that first changed it.** Through `float -> int32`, both
   25000000000 and 25000000001 become 24999999488 and are then rejected. The first is blamed on the
   `int32`, and the second on the `float`.
9. **An empty column passes** if another field has a value. Its section says "no values to rehearse",
   but the exit code is 0, even if a faulty extract emptied it.

## 2027-01-08, second review, at 2c94b2a
**No bug found.**

Tried, on the built program, where the review above didn't look:
- 2,500 cases against a new checker that calls glibc itself, with values at and beside the midpoints
  of floats. It agreed on the preserved counts, collisions, changed answers and verdicts.
- On those cases, each of 5,928 recommended chains passed when it was planned for its field alone.
  `--only` printed the same section as a whole run, and reordering rows and columns changed no count
  of damage and no advice. Without `--only`, reports and exit codes were just as at e903517, before
  that option.
- Near misses for numbers, formats and operators, such as `++5`, `%.2ff` and `>> 5`. Field names that
  look like options, lists or verdicts. A path through a link and `..`, and an empty environment.
- Signals, a pause of 35 s, the C process killed, the dataset replaced during a run, a reader that
  waits 70 s, one core, and eight runs at once. Each gave the usual report, or none.
- 200,000 rows with 200 thresholds (5 s), 779 offers (3 s) or 20 stages (19 s). 400,000 identifiers
  that collide in small groups (4 s). Plans of up to 60,000 fields, which are slow (13 below).

### For the owner to decide
These add to the nine above. None breaks a rule in SPEC.md, README.md or NOTES.md. The worst is first.

10. **A threshold is never converted, so an all-clear may not hold in the real system.** For 16777216
    in `float`, `>= 16777217` "never changes its answer". A system that keeps the threshold in a
    `float` too holds it as 16777216, and answers true. NOTES.md has this rule, but README.md doesn't.
11. **Prices that happen to be whole get an integer type.** For `20.00` and `35.00` in
    `decimal(9,2) -> exact`, with `"headroom": 2`, the advice is `int16 exact`. That has no room for
    cents, though the values' written places count toward a sized decimal and a float's room.
12. **An export's text isn't what the next stage is judged on.** The identifier 1000000 passes through
    `int32 -> %g -> int32`. But `%g` writes `1e+06`, which many loaders of integers refuse or read
    as 1. The report never shows that spelling.
13. **A very wide plan is slow, even with `--only`.** Give every field `float -> %.2f`, `"> 0"` and
    `"< 500"`, use a dataset of one row, and name one field. It takes 0.1 s with 1,600 fields, 5 s with
    10,000, 23 s with 20,000 and 198 s with 60,000. I don't count it as a bug, since it only takes
    minutes far beyond a database table's width. It is one if you mean to rehearse wide matrices, such
    as one with a column for each gene.
14. **Identifiers that differ only by spaces merge unreported.** `" 7"` and `7` in `int32` give
    `no identifiers collide` and `PASSED`, though a text column may hold them as two keys.
15. **Headroom can be met by a chain that has none.** For 2000000000 with `"headroom": 3`, in
    `int32 -> int32` with the first stage fixed, the advice is `int32 -> int64`. Only the open stage is
    said to have no room. And 12 with `"headroom": 1` gets `int8`, which holds 120 but not 130.
