# Numeric Migration Rehearsal

`rehearse` tells you which digits will survive before you move records between systems. You give it
a dataset, and a plan of the number format at each stage of the move. It converts every value with
the GNU C library's `strtof`, `strtod` and `snprintf`, and checks the result against the original
text.

For each field, it reports the stage that first damages a value, the identifiers that collide or
lose their spelling, and the comparisons that change their answer. It then recommends the narrowest
format that preserves the field.

## Running it
You need Linux with glibc, Stet and a C compiler. These commands build the program and rehearse the
example. If you move the program, keep rehearse.foreign beside it.

    stet build -o tmp/rehearse
    tmp/rehearse example/plan.json example/accounts.csv

The plan names the stages, and gives each field one format for each stage:

```json
{
  "stages": ["warehouse", "cache", "export"],
  "fields": [
    {"column": "account", "formats": ["int64", "double", "%.0f"], "identifier": true},
    {"column": "balance", "formats": ["double", "float", "%.2f"], "comparisons": [">= 1000000"]}
  ],
  "offered": ["float", "double", "int64 exact", "decimal(11,2)"]
}
```

The dataset is CSV with a header row. To read it from standard input, give `-` as its name.

```csv
account,owner,balance
1001,Ada,19.99
9007199254740992,Grace,999999.99
9007199254740993,Edsger,250.10
```

The report follows each value from its original through every stage:

```text
account: int64 -> double -> %.0f
  2 of 3 values preserved
  1 value first damaged at cache (double):
    line 4: 9007199254740993 -> 9007199254740993 -> 9007199254740992 -> 9007199254740992
  2 identifiers become 9007199254740992 at cache (double):
    line 3: 9007199254740992
    line 4: 9007199254740993
  narrowest format: int64 exact (rehearsed as int64 -> int64 -> exact)
    with float, the chain damages line 4: 9007199254740993 -> 9007199254740992 -> 9007199254740992 -> 9007199254740992
    with decimal(11,2), the chain damages line 3: 9007199254740992 -> rejected -> rejected -> rejected
    with double, the chain damages line 4: 9007199254740993 -> 9007199254740992 -> 9007199254740992 -> 9007199254740992

balance: double -> float -> %.2f
  2 of 3 values preserved
  1 value first damaged at cache (float):
    line 3: 999999.99 -> 999999.989999999990686774... -> 1000000 -> 1000000
  balance >= 1000000 changes its answer for 1 row:
    line 3: turns true at cache: 999999.99 -> 999999.989999999990686774... -> 1000000 -> 1000000
  narrowest format: decimal(11,2) (rehearsed as decimal(11,2) -> decimal(11,2) -> %.2f)
    with float, the chain damages line 3: 999999.99 -> 1000000 -> 1000000 -> 1000000

FAILED: account, balance
```

**A value is preserved only if it's exactly equal at the end.** 1.50 may end as 1.5. But a chain
that ends in `double` holds 0.1 as 0.1000000000000000055..., so end each chain with the export that
your readers will see.

The exit code is 0 after `PASSED`, which means that every value is preserved, and that no
identifiers collide or lose their spelling. It's 1 after `FAILED`. It's 2, with no report, if the
input can't be used or has no values to rehearse.

## Writing a plan
### Formats
| Format | Kind | What it does | Bytes |
|-|-|-|-|
| `float`, `double` | storage | reads with `strtof` or `strtod`, and may overflow to `inf` | 4, 8 |
| `int8` to `int64`, `uint8` to `uint64` | storage | rounds halves away from zero, and rejects what's out of range | 1 to 8 |
| `decimal(P,S)` | storage | does the same, with P digits, S of them after the point | P/2 + 1 |
| `text` | storage | changes nothing | the widest |
| `%.2f`, `%.6e`, `%g` and so on | export | reads with `strtod`, and prints with `snprintf` | |
| `exact` | export | writes every digit | |

### What a field can ask for
- **`"identifier": true`** looks for differently spelled values that become equal, as `007` and `7`
  do. The field also fails if it loses leading zeros, or a fragile spelling such as `+44`, `12E3`,
  `.5` or `1.10`. Only `text` and `exact` are taken to keep those.
- **`"comparisons"`** are tried at every stage. Each is `<`, `<=`, `==`, `!=`, `>=` or `>`, and then
  a number or another of the plan's fields, as in `"<= credit_limit"`. The report lists the rows
  that change their answer, even if it changes back, and those that lose it because a side is
  rejected.
- **`"headroom": N`** says that the values may grow by N digits, from 1 to 18. The report lists each
  planned stage that has no room for them.

### Offers and fixed stages
**`"offered"`** lists the storage types to choose from. Each is rehearsed in place of the field's
own, and an export after it, as in `"double %.15g"`, replaces the exports too. Plain `decimal` is
sized to fit the field, up to 38 digits. The default offers are `int8`, `int16`, `int32`, `int64`
and `text`, each with `exact`, and `float %.6g` and `double %.15g`. If any of the field's values is
written with places, `decimal exact` comes before those.

An offer is refused if its chain would fail the run or change a comparison's answer, or if its type
has no room. While it's tried, the other fields keep their original values. If the recommended offer
reverses a comparison against another field's planned chain, it gets a warning such as this:

    but with due as planned, paid == due turns false at db on line 3

**`"fixed": ["warehouse"]`** lists the stages that you can't change. The others are open, and an
offer only replaces the formats at those. A changed answer only refuses an offer at an open stage.

## Options
- **`--examples N`** lists N values under each finding, in place of five. Collisions and warnings
  are always listed in full.
- **`--only COLUMN`** rehearses just that field, and may be given more than once. The report, the
  verdict and the exit code are then about the named fields. The dataset only needs their columns,
  and those on the other side of a comparison with them.

## Limits
These can pass, though you may not want them to:
- A changed answer, a lost answer, a warning or a stage without room doesn't fail the run.
- A threshold is exact, and isn't converted to a stage's format. One that's spelled like a column
  outside the plan, as `2023` could be, is a number.
- Spaces around an identifier are ignored, so `" 7"` and `7` don't collide.
- The identifier 1000000 passes in `%g`, although that would print `1e+06`.
- An empty column passes if another named field has values. A comparison with it has no rows, and so
  "never changes its answer".
- With `--only`, a left-out field's comparisons only appear where they refuse an offer or cause a
  warning. To see how the planned chains answer `balance <= limit`, name `balance`.

A recommendation has its limits too, so put it in the plan and rehearse again:
- Prices that all happen to be whole can get an integer type, with no room for cents.
- Two fields' recommendations aren't tried together.
- A recommended chain may still change an answer at a fixed stage.
- Only an offer's type is judged for room, so an export or a fixed stage may still damage a grown
  value.

These can surprise you in other ways:
- A cell such as `NULL`, `NaN` or `1,000` stops the run, if it's in a column that's needed.
- A round value's blame can skip the stage that first changed it. In
  `25000000000 -> 24999999488 -> rejected`, the `int32` is blamed, and not the `float` before it.
- The identifier `1.10` fails in `%.2f`, although that would print `1.10` again.
- Everything is held in memory. A million rows of three fields through three stages took 30 to 90
  seconds, depending on the offers, and 2.2 GB.
- Plans of many thousands of fields are slow, even with `--only`. One of 20,000 took 13 seconds.

## What's proved
These rules are proved for every run that finishes, at any size, apart from the jobs in the next
section. They rely on the claims of Stet's libraries, including its CSV reader. "Reported" means
that a finding reaches the code that words it, and that the text is then printed whole.

- **No value is left out.** The dataset is read to its end, and every cell of a named field is
  rehearsed unless it's empty. Each stage applies its own format to what the stage before it held.
- **The verdict is right.** A value is called preserved just when its final number equals the
  original. The last line is `PASSED` just when every value is preserved, and no identifiers collide
  or lose their spelling. There's only a report if some value was rehearsed, and the exit code
  follows the verdict.
- **Damage is blamed on a stage that did it.** That stage changed the value and can't hold the
  original, and the value is wrong from there to the end.
- **Collisions are reported together.** If any stage holds two differently spelled identifiers as
  one value, they're in one group. A group really is one value at its stage, and wasn't before it.
- **Lost spellings are reported,** with the stage that loses them, for just the preserved
  identifiers that have leading zeros or a fragile spelling, and don't arrive as they were written.
- **Every comparison is reported,** if its field has values. It counts just the rows that give the
  opposite answer at some stage, and just the other rows that lose their answer, and finds the first
  such stage of each. It "never changes its answer" only if every row gives the original answer at
  every stage. Two different numbers never compare as equal.
- **A recommendation works.** It's one of the offers, and its chain preserved every value, kept the
  identifiers distinct and their spellings whole, and changed no comparison's answer at an open
  stage. Its type is the only storage type at the open stages, and has room. Fixed stages stay as
  planned.
- **It's the narrowest.** Every narrower offer was refused, and only for failing that rule or for
  being a sized decimal of over 38 digits.
- **It has a warning** just when it reverses a comparison against another field's planned chain, at
  an open stage of the plan.
- **Sizes and room are judged on all of a field's values,** by the rules in NOTES.md. Just the
  stages without room are reported as such.
- **`--only` reads what it needs.** Every named field is reported, the others are counted, and an
  unknown name is refused. Just the needed columns are read, and each goes through its own formats.

## What's only tested
- **Reading** a cell's text as a number, and reading the plan's JSON, formats and comparisons.
- **Converting** a number to each format, whether in the C library or in this program.
- **Wording** the report. That includes its order, the stages' names, the examples, the names after
  `FAILED`, the details in a warning or a refusal, and whether a changed answer ends as it began.
- **Judging one number or type.** That means which of two numbers is smaller, how infinities
  compare, whether a spelling has leading zeros or is fragile, how many digits and places a value
  has, whether it's in an integer type's range, and how wide a type is.
- **Choosing** which stage to blame when several fit the rule, and which of two equally narrow
  offers wins.
- **Fitting an offer** so that the planned exports stay at their own stages, and saying
  `no storage type can change` only when that's true.
- **The command line.** That means the exit codes for `--help` and for a mistake, and that `--only`
  prints each named section once, just as a whole run would, and no others.

test/model.py compares whole reports and exit codes with those of an independent model in exact
fractions, on over 2,000 cases. test/large.sh runs 200,000 rows, and a number of a million digits.

A few things are checked on every run, which stops with no verdict if they fail. C has to read the
whole number and print a number or an infinity, both sides of a comparison have to have been read,
and a field's values have to be in order of their lines. The C code runs in a sandbox, with no
access to your data files or the network.

## Changing it
NOTES.md has the rules that must always hold, and the finer rules that this page leaves out. A run
goes from src/main.stet through dataset.stet and findings.stet to report.stet. Each module's tests
are beside it, and src/end_to_end/ has tests of the whole command, by subject. Check a change with
`stet prove --thorough` and `stet test --thorough --scripts`.
