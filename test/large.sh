#!/bin/sh
# Runs the built program, $PROGRAM, on many rows and on a very long number.
set -eu

cat > plan <<'END'
{
  "stages": ["db", "export"],
  "fields": [{"column": "id", "formats": ["float", "%.1g"], "identifier": true}]
}
END

# Rehearses standard input, which should fail, and saves the report in the file out.
rehearse() {
  code=0
  "$PROGRAM" plan - --examples 0 "$@" > out || code=$?
  [ "$code" = 1 ] || { echo "expected exit code 1, but got $code"; exit 1; }
}

expect_text() {
  grep -qF -- "$1" out || { echo "expected '$1' in: $(head -c 2000 out)"; exit 1; }
}

# Every member of one huge collision is listed.
{ echo id; seq 20000000 20199999; } | rehearse
expect_text '1 of 200,000 values preserved'
expect_text '200,000 identifiers become 20000000 at export (%.1g):'
expect_text 'narrowest format: int32 exact'
[ "$(sed -n '/200,000 identifiers/,$p' out | grep -c '^    line')" = 200000 ]

# A difference in the millionth place counts.
printf 'id\n1.%01000000d\n' 1 | rehearse
expect_text '0 of 1 value preserved'
expect_text 'narrowest format: text exact'

# The last of many rows decides the verdict, both kinds of comparison, and the advice.
cat > plan <<'END'
{
  "stages": ["db"],
  "fields": [
    {"column": "cost", "formats": ["int8"], "comparisons": ["> 5", "> limit"]},
    {"column": "limit", "formats": ["int8"]}
  ],
  "offered": ["int8", "decimal(2,1)"]
}
END
{ echo cost,limit; yes 1,5 | head -n 200000; echo 5.4,5; } | rehearse
expect_text '200,000 of 200,001 values preserved'
expect_text 'cost > 5 changes its answer for 1 row:'
expect_text 'cost > limit changes its answer for 1 row:'
expect_text 'narrowest format: decimal(2,1)'
[ "$(tail -n 1 out)" = 'FAILED: cost' ]

# And it can rule out an offer for the field on either side of a comparison.
cat > plan <<'END'
{
  "stages": ["db"],
  "fields": [
    {"column": "cost", "formats": ["int8"], "comparisons": ["== limit"]},
    {"column": "limit", "formats": ["int8"]}
  ],
  "offered": ["float %.6g"]
}
END
{ echo cost,limit; yes 1,5 | head -n 50000; echo 0.5,; echo 0.7,0.70; } | rehearse
expect_text 'the chain changes cost == limit on line 50003: 0.7 ->'
expect_text 'the chain changes cost == limit on line 50003: 0.70 ->'

# It also decides a decimal's size, and whether a type has room.
cat > plan <<'END'
{
  "stages": ["legacy", "db"],
  "fixed": ["legacy"],
  "fields": [{"column": "price", "formats": ["text", "int16"], "headroom": 2}]
}
END
{ echo price; yes 1 | head -n 200000; echo 400.50; } | rehearse
expect_text 'no room for 2 more digits at db (int16)'
expect_text 'narrowest format: decimal(7,2) (rehearsed as text -> decimal(7,2))'

# With --only, the last row of a left-out field still counts, and other columns aren't read.
cat > plan <<'END'
{
  "stages": ["db"],
  "fields": [
    {"column": "cost", "formats": ["int8"], "comparisons": ["== limit"]},
    {"column": "limit", "formats": ["int8"]},
    {"column": "note", "formats": ["int8"]},
    {"column": "absent", "formats": ["int8"], "comparisons": ["< cost"]}
  ],
  "offered": ["float %.6g"]
}
END
{ echo cost,limit,note; yes 1,5,NULL | head -n 200000; echo 0.7,0.70,NULL; } | rehearse --only limit
expect_text 'the chain changes cost == limit on line 200002: 0.70 ->'
[ "$(tail -n 2 out)" = "$(printf '3 fields left out\nFAILED: limit')" ]

# The last row also decides a lost spelling, a lost answer and a warning.
cat > plan <<'END'
{
  "stages": ["db", "export"],
  "fields": [
    {"column": "paid", "formats": ["double", "%.2f"], "identifier": true},
    {"column": "fee", "formats": ["double", "%.2f"], "comparisons": ["< cap"]},
    {"column": "due", "formats": ["double", "exact"], "comparisons": ["== fee"]},
    {"column": "cap", "formats": ["int8", "exact"]}
  ],
  "offered": ["decimal"]
}
END
{ echo paid,fee,due,cap; yes 1,1,1,5 | head -n 200000; echo 2.50,0.1,0.1,300; } |
  rehearse --only paid --only fee
expect_text 'spelling lost at db (double) in 1 row:'
expect_text 'with decimal(3,2), the chain respells line 200002: 2.50 -> 2.5 -> 2.5'
expect_text 'fee < cap loses its answer for 1 row:'
expect_text 'but with due as planned, due == fee turns false at db on line 200002'
[ "$(tail -n 1 out)" = 'FAILED: paid' ]
