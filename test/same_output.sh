#!/bin/sh
# The same arguments always give the same log and sound. Renew one of these checksums of the two only
# if a change that was asked for accounts for the whole difference.
set -eu
tunes=$(dirname "$0")/../tunes

expect_sum() {
  expected=$1
  tune=$2
  shift 2
  "$PROGRAM" "$tunes/$tune.tune" "$@" -o out.wav > log
  sum=$(cat log out.wav | cksum | cut -d ' ' -f 1)
  [ "$sum" = "$expected" ] || { echo "$tune $*: expected $expected, but got $sum"; exit 1; }
}

expect_sum 128740340 carousel
expect_sum 128740340 carousel --precharge 0
expect_sum 1217031928 carousel --capacitor 47
expect_sum 3319568864 carousel --capacitor 100000 --restart-at 2.8
expect_sum 675177149 carousel --capacity 150 --charge 20 --capacitor 47 --length 60
expect_sum 1740193254 carousel --charge 1
expect_sum 3135674554 raygun --press fire@1+9 --press siren@4+9
expect_sum 387675220 raygun --press fire@1+9 --press siren@4+9 --cross 0:2 --cross 1:4
expect_sum 458517973 raygun --press fire@20+20 --length 59
expect_sum 2659613778 raygun --capacity 2 --press fire@1+9 --press siren@4+9 --cross 0:2 --cross 1:4
