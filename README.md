# Numeric Migration Rehearsal

Before you move records between systems, find out which digits will survive. `rehearse` passes a
dataset's numbers through a chain of storage types and exports, using the GNU C library's `strtof`,
`strtod` and `snprintf`, and checks the results against the original decimal text. For each field it
shows the first damaging stage, the identifiers that collide, the comparisons that change their
answer, and the narrowest offered format that preserves it.

## Running it
It needs Linux with glibc, and a C compiler to build. Keep main.foreign beside the program.

    stet build
    tmp/main example/plan.json example/accounts.csv

The dataset is CSV with a header row, or `-` for standard input:

```csv
account,owner,balance
1001,Ada,19.99
9007199254740992,Grace,999999.99
9007199254740993,Edsger,250.10
```

The plan gives each field one format for each stage:

```json
{
  "stages": ["warehouse", "cache", "export"],
  "fields": [
    {"column": "account", "formats": ["int64", "double", "%.0f"], "identifier": true},
    {"column": "balance", "formats": ["double", "float", "%.2f"], "comparisons": [">= 1000000"]}
  ],
  "offered": ["float", "double", "int64 exact", "decimal(11,2)"]
}
```

The report follows each value from its original through every stage:

```text
account: int64 -> double -> %.0f
  2 of 3 values preserved
  1 value first damaged at cache (double):
    line 4: 9007199254740993 -> 9007199254740993 -> 9007199254740992 -> 9007199254740992
  2 identifiers become 9007199254740992 at cache (double):
    line 3: 9007199254740992
    line 4: 9007199254740993
  narrowest format: int64 exact (rehearsed as int64 -> int64 -> exact)
    with float, the chain damages line 4: 9007199254740993 -> 9007199254740992 -> 9007199254740992 -> 9007199254740992
    with decimal(11,2), the chain damages line 3: 9007199254740992 -> rejected -> rejected -> rejected
    with double, the chain damages line 4: 9007199254740993 -> 9007199254740992 -> 9007199254740992 -> 9007199254740992

balance: double -> float -> %.2f
  2 of 3 values preserved
  1 value first damaged at cache (float):
    line 3: 999999.99 -> 999999.989999999990686774... -> 1000000 -> 1000000
  balance >= 1000000 changes its answer for 1 row:
    line 3: turns true at cache: 999999.99 -> 999999.989999999990686774... -> 1000000 -> 1000000
  narrowest format: decimal(11,2) (rehearsed as decimal(11,2) -> decimal(11,2) -> %.2f)
    with float, the chain damages line 3: 999999.99 -> 1000000 -> 1000000 -> 1000000

FAILED: account, balance
```

It lists five values under each finding, or `--examples N`. Collisions are always listed in full.
The exit code is 0 if every value is preserved and no identifiers collide, 1 if not, and 2 if the
input can't be used.

**Preserved means exactly equal at the end.** 1.50 may end as 1.5. But 0.1 isn't preserved by a chain
that ends in `double`, which holds 0.1000000000000000055..., so end the chain with the export that
your readers will see.

## The plan
| Format | Kind | What it does | Bytes |
|-|-|-|-|
| `float`, `double` | storage | reads with `strtof` or `strtod`, and may overflow to `inf` | 4, 8 |
| `int8` to `int64`, `uint8` to `uint64` | storage | rounds halves away from zero, and rejects what's out of range | 1 to 8 |
| `decimal(P,S)` | storage | the same, with P digits, S of them after the point | P/2 + 1 |
| `text` | storage | changes nothing | the widest |
| `%.2f`, `%.6e`, `%g` and so on | export | prints with `snprintf`, which takes a double, so `strtod` comes first | |
| `exact` | export | writes every digit | |

- `"identifier": true` looks for collisions. Identifiers are distinct if they're spelled differently,
  as `007` and `7` are.
- Each of `"comparisons"` is `<`, `<=`, `==`, `!=`, `>=` or `>`, and then a number or another of the
  plan's fields, as in `"<= credit_limit"`. It's tried at every stage.
- Each of `"offered"` is a storage type, which is rehearsed in place of all of a field's storage
  types. An export after it, as in `"double %.15g"`, replaces the field's exports too. The default is
  `int8`, `int16`, `int32`, `int64` and `text`, each with `exact`, and `float %.6g` and `double %.15g`.

Everything is held in memory. A million rows of three fields through three stages took 50 seconds and
1.8 GB.

## What's proved, and what's tested
These are proved, whatever the C library answers:
- A value is called preserved just when its final number equals the original.
- Two differently spelled identifiers that any stage holds as one value are found in one group.
- A recommended format is one of those offered. Every value of the field was preserved by a chain
  that has that format, and no identifiers collided. Every narrower offer was tried and refused.
- Every value that isn't preserved is blamed on a stage, and is wrong from that stage to the end.
- When a row is compared, the first stage that gives the opposite answer is found.

The rest is only tested: reading the plan, the CSV and decimal text; handing each field its own
column's values; the conversions, and that each stage applies its own; the formats' widths, which
formats an offer replaces, and that no offer is refused needlessly; that a group has only colliding
identifiers; which of the wrong stages is blamed; a comparison's answer, and that every row is
compared; and the printed report and exit code. test/model.py checks the built program against an
independent model in exact fractions.

At run time, each call checks that C read the whole number and printed a number or an infinity. The
C code runs in a sandbox, with no access to your data files or the network.
