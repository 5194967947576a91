#!/bin/sh
# Renders hours of sound. The button cell takes about 0.3 s, and its limit allows for a slow machine.
set -eu
. "$(dirname "$0")/account.sh"
tune=$(dirname "$0")/../tunes/carousel.tune

# A real button cell's whole decline. The thousands of lines come in pieces, and none may be lost.
timeout 30 "$PROGRAM" "$tune" --capacity 150 -o /dev/null > log
grep -q 'the battery is dead' log
tr -d , < log | awk '
  $3 == "reset" { resets++ }
  $3 == "end" { seconds = $1; reported = $(NF - 1) }
  END { exit !(seconds > 3 * 3600 && resets == reported) }'
expect_account_of log 150

# The largest battery outlasts a WAV file, and the program says so.
"$PROGRAM" "$tune" --capacity 3000 -o /dev/null > log 2> err
grep -q '44739.2420 s  end    time is up' log
grep -q 'a WAV file is full' err

# A toy that's always fetching gets no help from the faster loops. It takes about 5 s.
printf 'label a\njump a\n' > idle.tune
timeout 60 "$PROGRAM" idle.tune --capacity 150 -o /dev/null > log 2> err
grep -q '44739.2420 s  end    time is up' log
