#!/bin/sh
# A recording that's told to stop leaves its folder as it was, and ends by that signal.
set -eu
tune=$(dirname "$0")/../tunes/carousel.tune

mkdir sounds
echo old > sounds/out.wav
ln -s sounds/out.wav link.wav

clip='--length 20000 --markers'
for out in sounds/out.wav link.wav "sounds/out.wav $clip" "link.wav $clip"; do
  "$PROGRAM" "$tune" --capacity 3000 -o $out > log 2> err &
  recorder=$!

  # Wait until the hidden draft is there.
  while [ "$(ls -A sounds)" = out.wav ] && kill -0 $recorder; do sleep 0.01; done
  kill -TERM $recorder
  code=0
  wait $recorder || code=$?

  [ "$(ls -A sounds)" = out.wav ] || { echo "$out: it left $(ls -A sounds)"; exit 1; }
  [ $code = 143 ] || { echo "$out: expected exit code 143, but got $code"; exit 1; }
  echo old | cmp - sounds/out.wav
  echo 'droop: interrupted' | cmp - err
done
