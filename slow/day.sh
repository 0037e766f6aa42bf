#!/bin/sh
# Records a seven-hour day in six languages as fast as it can, and times each command on it.
# Run it in an empty folder that has 30 GB free, with the built program's path in PROGRAM.
set -eu

languages="en hi ta te kn bn"
last=$(date +%s)
lap() {
  now=$(date +%s)
  echo "$1: $((now - last)) s"
  last=$now
}

"$PROGRAM" init m $languages
"$PROGRAM" record m &
recorder=$!
trap 'kill $recorder 2> /dev/null || true; rm -rf m ball day' EXIT

feeds=
for language in $languages; do
  yes "$language" | head -c $((7 * 3600 * 96000)) \
    | "$PROGRAM" number m --first-block 0 > "m/pipes/$language" &
  feeds="$feeds $!"
done

for ball in $(seq 0 539); do
  echo "$((ball / 6)).$((ball % 6 + 1)) $((ball * 2200000)) $((ball * 2200000 + 1440000))"
done > m/pipes/markers
echo "day 0 $((7 * 3600 * 48000))" > m/pipes/markers

wait $feeds
kill $recorder
wait $recorder
lap record

# The night's silence, up to the next day's play.
"$PROGRAM" recover m --restart-at 864000 > /dev/null
lap recover
[ "$("$PROGRAM" clips m | grep -o complete | wc -l)" = $((541 * 6)) ]
lap clips

timeout 1 "$PROGRAM" export m ball 89.6 > /dev/null
lap "export of a ball"
"$PROGRAM" export m day day > /dev/null
lap "export of the day"
for language in $languages; do
  cmp -i 4096 -n $((7 * 3600 * 96000)) "m/$language.wav" "day/$language.wav"
done
lap comparison

"$PROGRAM" record m &
recorder=$!
: > m/pipes/en
lap restart
kill $recorder
wait $recorder
