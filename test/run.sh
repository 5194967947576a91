#!/bin/sh
# Tests the output and exit codes of the built program, $PROGRAM. It runs in an empty folder.
set -eu
tunes=$(dirname "$0")/../tunes

# Runs a command, saves what it prints in the files out and err, and checks its exit code.
expect_exit() {
  expected_code=$1
  shift
  code=0
  "$@" > out 2> err || code=$?
  if [ "$code" != "$expected_code" ]; then
    echo "$*: expected exit code $expected_code, but got $code: $(cat err)"
    exit 1
  fi
}

expect_text() {
  grep -qF -- "$2" "$1" || { echo "expected '$2' in $1, but got: $(cat "$1")"; exit 1; }
}

expect_exit 0 "$PROGRAM" "$tunes/carousel.tune" -o carousel.wav
expect_text out 'the battery is dead'

# The WAV file has a 44-byte header, and 96,000 bytes for each second in the log.
expected_size=$(awk '$3 == "end" { printf "%.0f", 44 + $1 * 96000 }' out)
test "$(wc -c < carousel.wav)" -eq "$expected_size"

# The same arguments give the same sound, even if the log's reader has gone.
"$PROGRAM" "$tunes/carousel.tune" -o again.wav | true
cmp carousel.wav again.wav

# A file that's replaced keeps its permissions, and a link is followed.
chmod 640 again.wav
ln -s linked.wav link.wav
expect_exit 0 "$PROGRAM" "$tunes/carousel.tune" -o again.wav
expect_exit 0 "$PROGRAM" "$tunes/carousel.tune" -o link.wav
ls -l again.wav | grep -q '^-rw-r-----'
test -L link.wav
cmp carousel.wav linked.wav

# The sound isn't saved over the tune by way of either kind of link.
cp "$tunes/carousel.tune" mine.tune
ln mine.tune hard.wav
ln -s mine.tune soft.wav
for link in hard.wav soft.wav; do
  expect_exit 2 "$PROGRAM" mine.tune -o $link
  expect_text err 'would overwrite the tune'
done
cmp "$tunes/carousel.tune" mine.tune

expect_exit 3 "$PROGRAM" "$tunes/carousel.tune" -o folder/
test ! -e folder

ln -s circle.wav circle.wav
expect_exit 3 "$PROGRAM" "$tunes/carousel.tune" -o circle.wav
expect_text out 'the battery is dead'

# Pipes are refused, and so are devices other than /dev/null.
mkfifo pipe.wav
for refused in pipe.wav /dev/zero; do
  expect_exit 3 timeout 30 "$PROGRAM" "$tunes/carousel.tune" -o $refused
  expect_text err "the sound wasn't saved"
done

# A write that fails partway leaves the old file and no draft, and the log is still whole.
expect_exit 3 sh -c 'trap "" XFSZ; ulimit -f 1000; "$@"' sh \
  "$PROGRAM" "$tunes/carousel.tune" --capacity 10 -o again.wav
expect_text out 'the battery is dead'
cmp carousel.wav again.wav
test "$(ls -A | grep again)" = again.wav

# So does a clip's, even if only its markers don't fit, and then there's no clip line.
printf 'sleep\nbutton b\nsleep\n' > silent.tune
for out in again.wav link.wav; do
  expect_exit 3 bash -c 'set -o pipefail; (trap "" XFSZ; ulimit -f 10; "$@") | cat' bash \
    "$PROGRAM" silent.tune --press b@0+0.001 --length 0.1 --markers -o $out
  tail -n 1 out | grep -q 'at the start'
  cmp carousel.wav $out
done

# A log that can't be written is a failure, and then no sound is saved.
expect_exit 3 sh -c '"$@" > /dev/full' sh "$PROGRAM" "$tunes/carousel.tune" -o unlogged.wav
expect_text err 'the log is incomplete'
test -z "$(ls -A | grep unlogged)"

# That goes for a clip's line too. Here the log's file has room for all but that.
head -c $((2048 - $("$PROGRAM" silent.tune | wc -c))) /dev/zero > cramped
expect_exit 3 bash -c 'trap "" XFSZ; ulimit -f 2; "$@" >> cramped' bash \
  "$PROGRAM" silent.tune --to 0.001 -o again.wav
expect_text err 'the log is incomplete'
expect_text cramped 'at the start'
cmp carousel.wav again.wav

expect_exit 0 "$PROGRAM" "$tunes/raygun.tune" --press fire@1+9 --press siren@4+9 --cross 0:5
expect_text out 'press  siren'

expect_exit 2 "$PROGRAM" missing
expect_text err 'no such file or folder'

expect_exit 0 "$PROGRAM" --help
expect_text out usage
