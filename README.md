# Numeric Migration Rehearsal

Before you move records between systems, find out which digits will survive. `rehearse` passes a
dataset's numbers through a chain of storage types and exports, using the GNU C library's `strtof`,
`strtod` and `snprintf`, and checks the results against the original decimal text. For each field it
shows the first damaging stage, the identifiers that collide or lose their spelling, the comparisons
that change or lose their answer, and the narrowest offered format that preserves it.

## Running it
It needs Linux with glibc, and a C compiler to build. Keep main.foreign beside the program.

    stet build
    tmp/main example/plan.json example/accounts.csv

The dataset is CSV with a header row, or `-` for standard input:

```csv
account,owner,balance
1001,Ada,19.99
9007199254740992,Grace,999999.99
9007199254740993,Edsger,250.10
```

The plan gives each field one format for each stage:

```json
{
  "stages": ["warehouse", "cache", "export"],
  "fields": [
    {"column": "account", "formats": ["int64", "double", "%.0f"], "identifier": true},
    {"column": "balance", "formats": ["double", "float", "%.2f"], "comparisons": [">= 1000000"]}
  ],
  "offered": ["float", "double", "int64 exact", "decimal(11,2)"]
}
```

The report follows each value from its original through every stage:

```text
account: int64 -> double -> %.0f
  2 of 3 values preserved
  1 value first damaged at cache (double):
    line 4: 9007199254740993 -> 9007199254740993 -> 9007199254740992 -> 9007199254740992
  2 identifiers become 9007199254740992 at cache (double):
    line 3: 9007199254740992
    line 4: 9007199254740993
  narrowest format: int64 exact (rehearsed as int64 -> int64 -> exact)
    with float, the chain damages line 4: 9007199254740993 -> 9007199254740992 -> 9007199254740992 -> 9007199254740992
    with decimal(11,2), the chain damages line 3: 9007199254740992 -> rejected -> rejected -> rejected
    with double, the chain damages line 4: 9007199254740993 -> 9007199254740992 -> 9007199254740992 -> 9007199254740992

balance: double -> float -> %.2f
  2 of 3 values preserved
  1 value first damaged at cache (float):
    line 3: 999999.99 -> 999999.989999999990686774... -> 1000000 -> 1000000
  balance >= 1000000 changes its answer for 1 row:
    line 3: turns true at cache: 999999.99 -> 999999.989999999990686774... -> 1000000 -> 1000000
  narrowest format: decimal(11,2) (rehearsed as decimal(11,2) -> decimal(11,2) -> %.2f)
    with float, the chain damages line 3: 999999.99 -> 1000000 -> 1000000 -> 1000000

FAILED: account, balance
```

It lists five values under each finding, or `--examples N`. Collisions are always listed in full.
The exit code is 0 if every value is preserved and no identifiers collide or lose their spelling, 1
if not, and 2 if the input can't be used. That includes a dataset with no value in any of the plan's
fields, which gets no report.

**Preserved means exactly equal at the end.** 1.50 may end as 1.5. But 0.1 isn't preserved by a chain
that ends in `double`, which holds 0.1000000000000000055..., so end the chain with the export that
your readers will see.

### Rehearsing only some fields
    tmp/main --only balance example/plan.json example/accounts.csv

`--only COLUMN` names a field, spelled as it is in the plan, and may be given more than once. The
report has just those fields' sections, in the plan's order and as a whole run would print them. A
line such as `1 field left out` comes before the verdict. The verdict and the exit code are about the
named fields, and the run is refused if none of them has a value. The whole plan is still checked.

The dataset only needs these columns. Any other may be missing, or have cells that aren't numbers:
- The named fields.
- Those that a named field is compared with.
- Those that are compared with a named field, since its offers are tried on their comparisons too.
  They aren't needed if it has no offer to try, because `"offered"` is empty or no storage type can
  change.

**A left-out field's comparisons aren't reported,** even with a named field on the right, except where
they refuse an offer or warn of a recommendation. To see how the planned chains answer
`balance <= limit`, name `balance`.

## The plan
| Format | Kind | What it does | Bytes |
|-|-|-|-|
| `float`, `double` | storage | reads with `strtof` or `strtod`, and may overflow to `inf` | 4, 8 |
| `int8` to `int64`, `uint8` to `uint64` | storage | rounds halves away from zero, and rejects what's out of range | 1 to 8 |
| `decimal(P,S)` | storage | the same, with P digits, S of them after the point | P/2 + 1 |
| `text` | storage | changes nothing | the widest |
| `%.2f`, `%.6e`, `%g` and so on | export | prints with `snprintf`, which takes a double, so `strtod` comes first | |
| `exact` | export | writes every digit | |

- `"identifier": true` looks for collisions, and for lost spellings (below). Identifiers are distinct
  if they're spelled differently, as `007` and `7` are.
- Each of `"comparisons"` is `<`, `<=`, `==`, `!=`, `>=` or `>`, and then a number or another of the
  plan's fields, as in `"<= credit_limit"`. It's tried at every stage of the planned chain, where a
  changed answer is reported but doesn't fail the run. Its other rows lose their answer if either side
  is rejected, which is reported next and doesn't itself fail the run either. It "never changes its
  answer" only if it has no rows of either kind. It's tried on the offered formats too.
- Each of `"offered"` is a storage type, which is rehearsed in place of a field's storage types at
  open stages. An export after it, as in `"double %.15g"`, replaces the exports too. The default is
  `int8`, `int16`, `int32`, `int64` and `text`, each with `exact`, and `float %.6g` and `double %.15g`.
  If any of a field's values is written with places, `decimal exact` is listed before those.

### An identifier's spelling
An identifier's field fails if it loses either of these, even though its value is preserved:
- **Leading zeros.** After any sign, it begins with 0 and another digit.
- **A fragile spelling.** It has a plus sign, an exponent, a point without a digit on each side, or
  places that end in 0, or it's `-0`. Examples are `+44`, `12E3`, `.5`, `6.` and `1.10`.

Only preserved values are counted, and one that has both is counted for its leading zeros.

**Either is lost at the first stage that isn't `text` or `exact`, whatever an export would write.** So
`1.10` fails in `%.2f`, although that would print `1.10` again. No other spelling is taken to be lost,
so 1000000 passes in `%g`, although that would print `1e+06`.

### Fixed stages
`"fixed": ["warehouse"]` lists the stages that you can't change. The others are open. When any stage
is fixed:
- An offer replaces formats only at open stages, and nothing is added to either end of the chain.
- If the field has no export at an open stage, an offer's export is dropped, from its name too.
- If it has no storage type at an open stage, no offer is tried, and the advice is
  `no storage type can change`.
- A comparison's changed answer refuses an offer only at an open stage. Damage, collisions and lost
  spellings are still judged on the whole chain.

So a recommended chain may still change an answer at a fixed stage. To see whether it does, put it in
the plan and rehearse again.

### Sized decimals
An offer's type may be plain `decimal`, with or without an export. It's sized for each field, from
all of its values, with exponents applied:
- W is the most digits before the point, without leading zeros.
- S is the most places as written, counting trailing zeros. So `20.00` has two, `1.50e1` one and
  `1e3` none.
- N is the field's headroom, or 0.

It becomes `decimal(P,S)`, where P is W + N + S, and at least 1. It's then named, ordered and rehearsed
like any other offer. If P is over 38, it keeps its place in the order but is refused untried. That
limit doesn't apply to a decimal that you size. Plain `decimal` can't be a stage's format.

### Headroom
`"headroom": N` on a field is the digits that its values may grow by, from 1 to 18. These formats
have room:
- An integer type, if every value times 10 to the N is within its range, unrounded.
- A decimal, if it has at least W + N digits before the point.
- `float` if W + N + S is at most 6, and `double` if it's at most 15.
- `text` and `exact` always.
- Any other export if W + N + S is at most 15, and also at most P for `%.Pg`, or P + 1 for `%.Pe`.

Each planned stage without room, fixed or open, gets a line just before the advice, such as
`no room for 2 more digits at db (int32)`. That doesn't fail the run.

**An offer is judged for room by its type alone,** so in a recommended chain, a value that has grown
may still be damaged by an export or a fixed stage. A field without headroom isn't judged at all.

### Why an offer is refused
An offer that's tried is refused for the first of these that applies:
1. Its chain damages a value.
2. It makes identifiers collide.
3. It drops an identifier's leading zeros.
4. It loses an identifier's fragile spelling.
5. At any open stage, it changes the answer of a comparison that has the field on either side, even if
   the answer changes back. A field that's compared with itself never changes its answer.
6. Its type has no room for the field's headroom.

### Warnings under a recommendation
While an offer is tried for one field, a field that it's compared with keeps its original values. The
recommended chain is then tried against that field's planned chain, even if `--only` leaves it out.
Each comparison that gives the opposite answer at an open stage gets a line, before the refusals:

    but with due as planned, paid == due turns false at db on line 3

It names the first such line of the dataset, and that line's first such stage. A stage that the offer
adds isn't judged, and a rejected value gives no answer. A warning doesn't fail the run.

**Two fields' recommendations aren't tried together.** So if you take both, put them in the plan and
rehearse again.

Everything is held in memory. A million rows of three fields through three stages took 40 to 90
seconds, depending on how many offers were tried on every row, and 2.2 GB.

## What's proved, and what's tested
The rules below are proved for every run that finishes, at any size. With `--only`, they're about the
named fields. The proofs rely on the claims of Stet's libraries, including its CSV reader.

All of the rules share three gaps, which are only tested:
- **Reading.** Turning a cell's text into a number, and reading the plan's JSON, formats and
  comparisons.
- **Converting.** What each format does to a number, whether in the C library or in this program.
- **Wording.** "Reported" below means that a finding reaches the code that words it, and the text is
  then printed whole. The words, the stages' names, the examples under each finding and the order of
  the report aren't proved.

The rules, each with any gap of its own:
- **Named fields.** Every named field is reported, and the others are counted. A name that isn't a
  field is refused. Just the needed columns, listed above, are read. A format is only recommended if
  every field that's compared with it was read. A left-out field on either side of a comparison
  goes through its own formats, with its own values. It's only tested that the report has each named
  field's section once and no others, and that a section is the same as in a whole run.
- **No value is left out.** The dataset is read to its end, and every cell of a field is rehearsed
  unless it's empty. Each stage applies its own format to what the stage before it held.
- **The verdict.** A value is called preserved just when its final number equals the original. The
  last line is `PASSED` just when every value is preserved, and no identifiers collide, or lose leading
  zeros or a fragile spelling. The names after `FAILED` are only tested.
- **The exit code.** It's 0 after `PASSED`, and 1 after any other report. There's only a report if at
  least one value was rehearsed. A run that has no values, or can't read its input or print its report,
  exits with 2. The codes for `--help` and a wrong command line aren't proved.
- **Collisions.** If any stage holds two differently spelled identifiers as one value, they're reported
  in one group. A group's identifiers really are one value at its stage, and weren't all the same
  before it. Rejected values don't collide.
- **Spellings.** The identifiers that are found to lose leading zeros, or else a fragile spelling, are
  just those that have one, keep their value, and don't arrive as they were written. The stage that
  loses it is found too, and the losses are reported. Telling whether a spelling has leading zeros or
  is fragile is only tested.
- **A recommendation works.** It's one of the field's offers, and its type is the only storage type at
  the open stages. Its chain preserved all of the field's values, and no identifiers collided or lost
  leading zeros or a fragile spelling. No open stage changed a comparison's answer, against a
  threshold or another field's original values. The type has room for any headroom. The chain has a
  storage type or an export just where the plan does, apart from added stages. That each export that it
  keeps is at its own stage is only tested.
- **Warnings.** A comparison between a field and another gets a warning just when, on some line, the
  recommended chain and the other's planned one give the opposite answer at an open stage of the plan.
  Which line, stage and answer the warning gives is only tested.
- **It's the narrowest.** Every narrower offer was refused, and only for failing the rule above or
  being a sized decimal of over 38 digits. These are only tested: each type's width, which of two
  equally narrow offers wins, which reason and line a refusal gives, and that
  `no storage type can change` is only said when it's true.
- **Fixed stages.** If any stage is fixed, a recommended chain has as many stages as the plan, and the
  planned format at each fixed one. A plan that fixes an unknown stage is refused.
- **Sizes and room.** Sized decimals and room follow the rules above, over all of the field's values.
  The stages found to have no room are just those whose formats have none, and each is reported.
  Counting one value's digits and places, and whether it's in an integer type's range, are only tested.
- **Blame.** Every value that isn't preserved is blamed on one stage. That stage changed it, the value
  is wrong from there to the end, and the stage's format can't hold the original either. If several
  stages fit that, the choice of the first damaging one is only tested.
- **Comparisons.** For a field that has values, every comparison is reported. It counts just the rows
  for which some stage gives the opposite answer, and the first such stage is found. Just its other
  rows with a rejected side are counted as lost, each at the first stage that rejects one. It only gets
  "never changes its answer" if every row gives the original answer at every stage. Two different
  numbers never compare as equal. Which of them is the smaller, the answers for infinities, and a row's
  answer at the end, are only tested.

test/model.py compares the built program's whole report and exit code with those of an independent
model in exact fractions, on 2,000 generated cases, one with over a thousand rows under each kind of
finding, and one whose stages inherit each other's errors. In over 400 of them, the program gets
`--only` and just the columns that it needs, while the model has them all.
test/large.sh runs it on 200,000 rows, and on a number of a million digits.

These are checked at run time, and stop the run with no verdict if they fail: that C read the whole
number and printed a number or an infinity, and that two columns have both been rehearsed, and are in
order of their lines, before they're compared. The C code runs in a sandbox, with no access to your
data files or the network.
