#!/bin/sh
# README.md's long groan, and the largest precharge on a real button cell.
set -eu
. "$(dirname "$0")/account.sh"
tune=$(dirname "$0")/../tunes/carousel.tune

"$PROGRAM" "$tune" --charge 60 --capacitor 300000 --precharge 4.5 -o groan.wav > log
grep -q '^ *0.0000 s  start  4.500 V' log
grep -q '^ *17.3685 s  end    the battery is dead, after 1 reset$' log

timeout 30 "$PROGRAM" "$tune" --capacity 150 --capacitor 1000000 --precharge 4.5 -o /dev/null > log
grep -q '^ *0.0000 s  start  4.500 V' log
grep -q 'the battery is dead' log
expect_account_of log 150
