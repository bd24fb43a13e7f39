#!/bin/sh
# Builds the library for C++, and runs the C++ programs against it.
set -eu

stet build --lib c shotfinder.stet -o dist/c
make -s -j4 -f hosts/cpp/Makefile

# Prints some 16 by 9 frames whose bytes all have one octal value.
card() { head -c $((16 * 9 * 3 * $2)) /dev/zero | tr '\0' "\\$1"; }

expect_status() {
  wanted=$1
  shift
  status=0
  "$@" >/dev/null 2>&1 || status=$?
  [ "$status" = "$wanted" ] || { echo "FAILED: $* gave $status, not $wanted"; exit 1; }
}

{ card 050 25; card 310 15; } | dist/list_shots 16 9 24 >dist/cards.csv
diff - dist/cards.csv <<END
kind,start,end,representative
shot,0,25,12
cut,25,25,
shot,25,40,32
END

for rate in 48/2 24000/1001 12.5 25/2; do
  { card 050 25; card 310 15; } | dist/list_shots 16 9 $rate | diff - dist/cards.csv
done

# Two hours at 24 frames a second, nearly all in one shot. It uses one core, so the rest go meanwhile.
{ card 050 172700; card 310 100; } | dist/list_shots 16 9 24 >dist/feature.csv &
feature=$!
trap wait EXIT

dist/finder_test
dist/film_test
dist/scenes_test
dist/lights_test
dist/edits_test

wait $feature
diff - dist/feature.csv <<END
kind,start,end,representative
shot,0,172700,86350
cut,172700,172700,
shot,172700,172800,172750
END

card 050 1 | expect_status 1 dist/list_shots 16 10 24
expect_status 2 dist/list_shots 16 0 24 </dev/null
expect_status 2 dist/list_shots 16 9 fast </dev/null
expect_status 2 dist/list_shots 16 9 </dev/null
for rate in 24/0 0/0 0/1 24/ /1 24/1/1 24.0/1 -24/-1 1001/1; do
  expect_status 2 dist/list_shots 16 9 $rate </dev/null
done
