#!/bin/sh
# Runs the built program on large catalogs and orders at the top ceiling, and checks exit codes.
set -e

expect_exit() {
  expected=$1
  shift
  code=0
  "$PROGRAM" "$@" 2> err || code=$?
  [ "$code" = "$expected" ] || { echo "$*: exited with $code: $(cat err)" >&2; exit 1; }
}

cat > market.json <<'END'
{
  "markup_percent": 15,
  "commission": {
    "usual": { "bands": [{ "percent": 5 }, { "start": 100000, "percent": 8.13 }] },
    "steep": { "bands": [{ "percent": 50 }] }
  },
  "shipping": {
    "usual": { "rounding": "up", "bands": [{ "percent": 4 }] },
    "steep": { "bands": [{ "percent": 49.99 }] }
  },
  "vouchers": { "usual": { "min_spend": 500000, "percent": 10 }, "steep": { "percent": 99.99 } }
}
END

{
  echo name,target,ceiling,category,shipping,voucher
  seq 10000 | sed 's/.*/Product &,&000,1000000000000,usual,usual,usual/'
  echo Barely rising,1000,1000000000000,steep,steep,steep
  echo Out of reach,1000000000000,1000000000000,steep,steep,steep
} > products.csv

expect_exit 0 market.json products.csv > out
grep -qF 'Products priced: 10.001 of 10.002.' out
[ "$(grep -c '^  New price' out)" = 10001 ] || { echo "a product's price is missing" >&2; exit 1; }

# Trying each price, or each remainder of six digits, would take far longer than this.
(ulimit -t 30; expect_exit 0 --ending 999999 market.json products.csv > out)
[ "$(grep -c '^  Tag price .*999\.999  leaves' out)" = 10001 ]

sed 's/"markup_percent"/"price_step": 2, &/' market.json > even.json
(ulimit -t 30; expect_exit 0 --ending 999999 even.json products.csv > out)
[ "$(grep -c '^  Tag price' out)" = 0 ]

sample=$(dirname "$0")/../sample/marketplace.json
{
  echo name,target,ceiling,category,shipping,voucher,max_units
  seq 1000 | sed 's/.*/Product &,&000,1000000,fashion,gratis-ongkir,HEMAT10,10/'
} > tens.csv

# These have to take under ten seconds. The limit is on CPU time, as scripts run side by side.
(ulimit -t 10; expect_exit 0 "$sample" tens.csv > out)
[ "$(grep -c '^  Worst order at the old price' out)" = 1000 ]

cat > hundreds.csv <<'END'
name,target,ceiling,category,shipping,voucher,max_units
Usual,7000000000,10000000000,usual,usual,usual,100
Barely rising,50,10000000000,steep,steep,steep,100
Out of reach,10000000000,10000000000,steep,steep,steep,100
END

(ulimit -t 30; expect_exit 0 market.json hundreds.csv > out)
grep -qF 'Products priced: 2 of 3.' out

(ulimit -t 30; expect_exit 0 --ending 900 market.json hundreds.csv > out)
[ "$(grep -c '^  Worst order at the tag price' out)" = 2 ]

# Reading has to stay quick with very many blank lines, columns and quotes.
{
  seq 100000 | sed 's/.*/, |/'
  printf 'name;target;ceiling;category;shipping;voucher'
  seq 100000 | sed 's/.*/; "Note &" /' | tr -d '\n'
  printf '\n"Kopi\nGayo";8000;15000;usual;;'
  seq 100000 | sed 's/.*/; "" /' | tr -d '\n'
} > wide.csv

(ulimit -t 10; expect_exit 0 market.json wide.csv > out)
grep -q '^Columns ignored: "Note 1", .*, "Note 100000"\.$' out
grep -qF 'several lines: 1. The first starts on line 100002,' out

expect_exit 2 market.json missing.csv
grep -qF 'missing.csv: no such file' err

expect_exit 2 market.json
expect_exit 3 market.json products.csv > /dev/full

expect_exit 0 --help > out
grep -qF -- '--ending DIGITS' out
