#!/bin/sh
# A line of the log comes soon after it's worked out, even if no other follows it for long.
set -eu

printf 'label a\njump a\n' > idle.tune
ln -s linked.wav link.wav
mkfifo pipe

# Runs the idle loop with its log going to $1, and stops it as soon as the file `log` has a line.
# That has to be the start's, and to come within three seconds, which allows for a busy machine.
expect_start_soon() {
  output=$1
  shift
  : > log
  if [ "$output" = pipe ]; then cat pipe > log & fi
  "$PROGRAM" idle.tune --capacity 3000 "$@" > "$output" 2> err &
  toy=$!

  tries=0
  while [ ! -s log ] && [ $tries -lt 60 ]; do
    sleep 0.05
    tries=$((tries + 1))
  done

  seen=$(cat log)
  kill -KILL $toy
  wait
  if [ "$seen" != '    0.0135 s  start  2.446 V' ]; then
    echo "$output, ${1-} ${2-} ${3-}: expected the start, but got '$seen'"
    exit 1
  fi
}

# Each crossing makes each fetch slower, and these make it thousands of times as slow.
tangle=$(yes -- --cross=0:1 | head -n 30000)

for output in log pipe; do
  for options in '' '-o out.wav' '-o link.wav' '-o out.wav --to 5'; do
    expect_start_soon $output $options
    expect_start_soon $output $options $tangle
  done
done
