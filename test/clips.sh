#!/bin/sh
# Clips of runs that outlast a WAV file, and of the button cell in README.md.
set -eu
tunes=$(dirname "$0")/../tunes

expect_same() {
  [ "$1" = "$2" ] || { echo "expected '$2', but got '$1'"; exit 1; }
}

# Prints some numbers from a file: their type as od has it, their offset, and their size in bytes.
numbers() { echo $(od -A n -t "$2" -j "$3" -N "$4" "$1"); }

printf 'play C5\nsleep\nbutton b\nvoice saw\nplay A4\n' > late.tune
late() { "$PROGRAM" late.tune --capacity 150 --press b@50000 "$@"; }
late > plain
grep -q '^50000.5035 s  end    the toy is asleep' plain

# A clip may begin after 12.4 hours. This has 48,000 samples, and a marker on sample 23,832.
late --from end-1 --markers -o late.wav > log 2> err
{ cat plain; printf '\nClip from 49999.5035 s to 50000.5035 s, with 0 resets\n'; } | cmp - log
test ! -s err
expect_same "$(numbers late.wav u4 40 4)" 96000
expect_same "$(numbers late.wav d2 60044 6)" '4279 4768 5058'
expect_same "$(numbers late.wav u4 96052 12)" '1 1 23832'
expect_same "$(tail -c 8 late.wav | tr '\0' .)" 'press b.'

# A clip that's too large is cut off. Its one marker costs it half a millisecond.
late --markers -o /dev/null > log 2> err
{ cat plain; printf '\nClip from 0.0000 s to 44739.2415 s, with 0 resets\n'; } | cmp - log
expect_same "$(cat err)" 'droop: the sound stops where a WAV file is full'

# One that just fits isn't, wherever it begins.
late --from 1 --to 44740.242 -o /dev/null > log 2> err
expect_same "$(tail -n 1 log)" 'Clip from 1.0000 s to 44740.2420 s, with 0 resets'
test ! -s err

cell() { timeout 60 "$PROGRAM" "$tunes/carousel.tune" --capacity 150 "$@"; }
cell --from reset:1-10 --to reset:10 --markers -o stutters.wav | tail -n 1 | grep -q 'with 9 resets$'
cell --from start:7000 --to start:7001 -o hiccup.wav | tail -n 1 | grep -q 'with 1 reset$'
