#!/bin/sh
# Has the small caller write edit lists, and give fades and dissolves a margin. It has a build of its
# own, since the scripts run side by side.
set -eu

stet build --lib c shotfinder.stet -o dist/edl/c
make -s -f hosts/cpp/Makefile OUT=dist/edl dist/edl/list_shots
cd dist/edl
top=$PWD

fail() { echo "FAILED: $*"; exit 1; }

# Moves to an empty folder.
fresh() { cd "$top"; rm -rf work; mkdir work; cd work; }

# Runs the caller, and expects an exit status. There has to be a message exactly if that isn't 0.
run() {
  wanted=$1
  shift
  status=0
  "$top/list_shots" "$@" >"$top/printed" 2>"$top/message" || status=$?
  [ "$status" = "$wanted" ] || fail "$* gave $status, not $wanted"
  if [ "$wanted" = 0 ]; then [ ! -s "$top/message" ]; else [ -s "$top/message" ]; fi || fail "$*: the message"
}

expect_message() { grep -qF -e "$1" "$top/message" || fail "the message is $(cat "$top/message")"; }
expect_files() { [ "$(ls -A | tr '\n' /)" = "$1" ] || fail "the files are $(ls -A), not $1"; }

# Prints some bytes of one octal value.
level() { head -c "$2" /dev/zero | tr '\0' "\\$1"; }

frame=$((160 * 90 * 3))
{ level 050 $((48 * frame)); level 310 $((60 * frame)); } >lagos.rgb
cat >lagos.edl <<END
TITLE: lagos.mov 1
FCM: NON-DROP FRAME

001  AX       AA/V  C        00:00:00:00 00:00:02:00 00:00:00:00 00:00:02:00
* FROM CLIP NAME: lagos.mov
* SHOT
* LOC: 00:00:01:00 RED     REPRESENTATIVE

002  AX       AA/V  C        00:00:02:00 00:00:04:12 00:00:02:00 00:00:04:12
* FROM CLIP NAME: lagos.mov
* SHOT
* LOC: 00:00:03:06 RED     REPRESENTATIVE
END
cat >lagos.csv <<END
kind,start,end,representative
shot,0,48,24
cut,48,48,
shot,48,108,78
END

# It prints the same with a list as without, and writes only that list.
fresh
run 0 160 90 24 <../lagos.rgb
diff ../lagos.csv ../printed
expect_files ""
run 0 160 90 24 --edl lagos.mov <../lagos.rgb
diff ../lagos.csv ../printed
expect_files lagos.mov.1.edl/
diff ../lagos.edl lagos.mov.1.edl

# A second run leaves the list as it was.
run 1 160 90 24 --edl lagos.mov --start 01:00:00:00 <../lagos.rgb
expect_message "lagos.mov.1.edl already exists"
diff ../lagos.edl lagos.mov.1.edl

fresh
run 0 160 90 48/2 --edl "Ọjà Èkó 2.mov" <../lagos.rgb
sed 's/lagos.mov/Ọjà Èkó 2.mov/' ../lagos.edl | diff - "Ọjà Èkó 2.mov.1.edl"

# The options come in any order. This film opens with a fade from black to a picture of two halves.
fresh
for step in 0 1 2 3 4 5 6 7 $(yes 8 | head -n 40); do
  level "$(printf %03o $((step * 10)))" $((frame / 2))
  level "$(printf %03o $((step * 30)))" $((frame / 2))
done >../fade.rgb
run 0 160 90 30000/1001 --shots-only --start '00:00:59;20' --edl fade.mov <../fade.rgb
diff - fade.mov.1.edl <<END
TITLE: fade.mov 1
FCM: DROP FRAME

001  AX       AA/V  C        00:00:59;28 00:01:01;10 00:00:59;20 00:01:01;02
* FROM CLIP NAME: fade.mov
* SHOT
* LOC: 00:01:00;12 RED     REPRESENTATIVE
END

# Timecodes never wrap.
fresh
run 0 160 90 24 --edl lagos.mov --start 23:59:55:11 <../lagos.rgb
grep -qx '002 .* 23:59:57:11 23:59:59:23 23:59:57:11 23:59:59:23' lagos.mov.1.edl || fail "the last out"
fresh
run 1 160 90 24 --edl lagos.mov --start 23:59:55:12 <../lagos.rgb
expect_message 24:00:00:00
diff - lagos.mov.1.edl <<END
TITLE: lagos.mov 1
FCM: NON-DROP FRAME

001  AX       AA/V  C        23:59:55:12 23:59:57:12 23:59:55:12 23:59:57:12
* FROM CLIP NAME: lagos.mov
* SHOT
* LOC: 23:59:56:12 RED     REPRESENTATIVE
END

# The list covers the whole frames of an input that's cut short.
fresh
{ cat ../lagos.rgb; level 310 100; } | run 1 160 90 24 --edl lagos.mov
expect_message "partway through a frame"
diff ../lagos.edl lagos.mov.1.edl

# With no frames, a list has just its heading.
for start in 00:01:00:01 '00:10:00;00'; do
  fresh
  run 0 160 90 29.97 --edl lagos.mov --start "$start" </dev/null
  [ "$(wc -l <lagos.mov.1.edl)" -eq 2 ] || fail "an empty list from $start"
done

# Expects exit 2 with this message, no file, nothing printed, and none of the input read.
refuse() {
  fresh
  message=$1
  shift
  { run 2 160 90 "$@"; cmp - ../lagos.rgb; } <../lagos.rgb
  expect_message "$message"
  expect_files ""
  [ ! -s ../printed ] || fail "$* printed something"
}

for rate in 12.5 0 48000/1001; do refuse "rate has to be" $rate --edl lagos.mov; done
refuse "not a usable rate" 24/0 --edl lagos.mov
for start in 00:00:00:24 24:00:00:00; do refuse "no frame has" 24 --edl lagos.mov --start $start; done
refuse "no frame has" 29.97 --edl lagos.mov --start '00:01:00;01'
refuse "no frame has" 59.94 --edl lagos.mov --start '00:01:00;03'
refuse "drop frame" 24 --edl lagos.mov --start '00:00:00;00'
for start in 1:00:00:00 ""; do refuse "four fields" 24 --edl lagos.mov --start "$start"; done
for clip in "" ../lagos.mov "$(printf 'a\nb')"; do refuse "clip's name" 24 --edl "$clip"; done
refuse "not an option" 24 --edl lagos.mov --fast
refuse "not an option" 24 25
refuse "twice" 24 --edl lagos.mov --edl lagos.mov
refuse "twice" 24 --start 00:00:00:00 --edl lagos.mov --start 00:00:00:00
refuse "twice" 24 --shots-only --edl lagos.mov --shots-only
refuse "needs a value" 24 --edl
refuse "needs a value" 24 --edl lagos.mov --start
refuse "need --edl" 24 --shots-only
refuse "need --edl" 24 --start 00:00:00:00
for margin in 49 -1 2.5 "" four 260 18446744073709551620 --shots-only; do
  refuse "whole number of frames from 0 to 48" 24 --edl lagos.mov --margin "$margin"
done
refuse "whole number of frames from 0 to 48" 24 --margin 49
refuse "needs a value" 24 --edl lagos.mov --margin
refuse "twice" 24 --edl lagos.mov --margin 4 --margin 4
refuse "need --edl" 24 --margin 4 --shots-only

# A scene is its red, green and blue, the contrast of its patches, and a seed for them.
a="190 110 70 60 1" b="70 110 180 60 2" c="70 170 70 60 3" black="0 0 0 0 0" white="255 255 255 0 0"

# Prints some frames that turn evenly from one scene into another.
blend() {
  echo "$1 $2" | LC_ALL=C awk -v count="$3" '
    function patch(size, seed) { return (int(x / size) * 37 + int(y / size) * 101 + seed * 53) ^ 2 % 251 / 251 }
    function level(at) { return $(at + color) + $(at + 4) * (patch(5, $(at + 5)) + patch(17, $(at + 5)) - 1) }
    {
      for (step = 1; step <= count; step++) for (y = 0; y < 90; y++) for (x = 0; x < 160; x++) {
        for (color = 1; color <= 3; color++) printf "%c", int(level(0) + (level(5) - level(0)) * step / (count + 1) + 0.5)
      }
    }'
}

still() {
  blend "$1" "$1" 1 >still.rgb
  cat $(yes still.rgb | head -n "$2")
}

cd "$top"
{ still "$a" 96; blend "$a" "$b" 12; still "$b" 96; } >dissolve.rgb
{ still "$a" 96; still "$b" 96; blend "$b" "$black" 12; still "$black" 6; blend "$black" "$c" 12; still "$c" 96; } >dip.rgb
{ blend "$black" "$a" 12; still "$a" 120; blend "$a" "$black" 12; } >ends.rgb
{ still "$a" 48; still "$white" 2; still "$a" 46; still "$b" 96; } >flash.rgb

# Runs the caller on a film with some options, and expects these segments.
divide() {
  fresh
  film=$1 segments=$2
  shift 2
  run 0 160 90 24 "$@" <"../$film.rgb"
  [ "$(tail -n +2 ../printed | tr '\n' ' ')" = "$segments " ] || fail "$film $* printed $(cat ../printed)"
}

divide dissolve "shot,0,96,48 dissolve,96,108, shot,108,204,156"
divide dissolve "shot,0,96,48 dissolve,96,108, shot,108,204,156" --margin 0
divide dip "shot,0,96,48 cut,96,96, shot,96,192,144 fade,192,222, shot,222,318,270"
divide dip "shot,0,96,48 cut,96,96, shot,96,186,141 fade,186,228, shot,228,318,273" --margin 6
divide ends "fade,0,12, shot,12,132,72 fade,132,144,"
divide ends "fade,0,16, shot,16,128,72 fade,128,144," --margin 4
divide flash "shot,0,96,12 cut,96,96, shot,96,192,144"
divide flash "shot,0,96,12 cut,96,96, shot,96,192,144" --margin 48

widened="shot,0,92,46 dissolve,92,112, shot,112,204,158"
divide dissolve "$widened" --margin 4
expect_files ""

divide dissolve "$widened" --margin 4 --edl lagos.mov
diff - lagos.mov.1.edl <<END
TITLE: lagos.mov 1
FCM: NON-DROP FRAME

001  AX       AA/V  C        00:00:00:00 00:00:03:20 00:00:00:00 00:00:03:20
* FROM CLIP NAME: lagos.mov
* SHOT
* LOC: 00:00:01:22 RED     REPRESENTATIVE

002  AX       AA/V  C        00:00:03:20 00:00:04:16 00:00:03:20 00:00:04:16
* FROM CLIP NAME: lagos.mov
* DISSOLVE

003  AX       AA/V  C        00:00:04:16 00:00:08:12 00:00:04:16 00:00:08:12
* FROM CLIP NAME: lagos.mov
* SHOT
* LOC: 00:00:06:14 RED     REPRESENTATIVE
END

divide dissolve "$widened" --shots-only --edl lagos.mov --margin 4
diff - lagos.mov.1.edl <<END
TITLE: lagos.mov 1
FCM: NON-DROP FRAME

001  AX       AA/V  C        00:00:00:00 00:00:03:20 00:00:00:00 00:00:03:20
* FROM CLIP NAME: lagos.mov
* SHOT
* LOC: 00:00:01:22 RED     REPRESENTATIVE

002  AX       AA/V  C        00:00:04:16 00:00:08:12 00:00:03:20 00:00:07:16
* FROM CLIP NAME: lagos.mov
* SHOT
* LOC: 00:00:05:18 RED     REPRESENTATIVE
END

# A thousand shots of 24 small frames each.
cd "$top"
small=$((16 * 9 * 3))
{ level 050 $((24 * small)); level 310 $((24 * small)); } >pair.rgb
cat $(yes pair.rgb | head -n 500) >many.rgb

fresh
head -c $((999 * 24 * small)) ../many.rgb | run 0 16 9 24 --edl lagos.mov
expect_files lagos.mov.1.edl/
[ "$(grep -c ' AX ' lagos.mov.1.edl)" = 999 ] || fail "a full list"
cp lagos.mov.1.edl ../full.edl

fresh
run 0 16 9 24 --edl lagos.mov <../many.rgb
expect_files lagos.mov.1.edl/lagos.mov.2.edl/
diff ../full.edl lagos.mov.1.edl
diff - lagos.mov.2.edl <<END
TITLE: lagos.mov 2
FCM: NON-DROP FRAME

001  AX       AA/V  C        00:16:39:00 00:16:40:00 00:16:39:00 00:16:40:00
* FROM CLIP NAME: lagos.mov
* SHOT
* LOC: 00:16:39:12 RED     REPRESENTATIVE
END

# A later list isn't overwritten either, and the one before it stays.
fresh
echo mine >lagos.mov.2.edl
run 1 16 9 24 --edl lagos.mov <../many.rgb
expect_message "lagos.mov.2.edl already exists"
diff ../full.edl lagos.mov.1.edl
echo mine | diff - lagos.mov.2.edl

# No list is begun for an event that reaches midnight.
fresh
run 1 16 9 24 --edl lagos.mov --start 23:43:20:00 <../many.rgb
expect_files lagos.mov.1.edl/
[ "$(grep -c ' AX ' lagos.mov.1.edl)" = 999 ] || fail "the events before midnight"

# A link isn't followed, and a name may be too long for a file.
fresh
ln -s elsewhere lagos.mov.1.edl
run 1 16 9 24 --edl lagos.mov </dev/null
run 1 16 9 24 --edl "$(level 141 300)" </dev/null
expect_message "can't write"
expect_files lagos.mov.1.edl/

# Runs the caller with room for only some blocks of 512 bytes in each file.
run_with_room() {
  fresh
  status=0
  message=$(ulimit -f "$1"; "$top/list_shots" 16 9 24 --edl lagos.mov <../many.rgb 2>&1 >/dev/null) || status=$?
  echo "$message" >../message
  [ $status = 1 ] || fail "room for $1 blocks gave $status"
  expect_message "can't write lagos.mov.1.edl"
}

# The heading and six events fit in two blocks, and the part of the seventh is taken back.
run_with_room 2
head -n $((2 + 6 * 5)) ../full.edl | diff - lagos.mov.1.edl
run_with_room 0
expect_files ""

# What's printed never lands in a list.
fresh
status=0
"$top/list_shots" 160 90 24 --edl lagos.mov <../lagos.rgb >&- 2>/dev/null || status=$?
[ $status = 1 ] || fail "a closed output gave $status"
expect_files ""

# Of several runs at once, one writes the list, and the others leave it alone.
fresh
for _ in 1 2 3 4; do
  { "$top/list_shots" 160 90 24 --edl lagos.mov <../lagos.rgb >/dev/null 2>&1 && echo 0 || echo $?; } &
done | sort | tr '\n' ' ' | grep -qx '0 1 1 1 ' || fail "runs at the same time"
diff ../lagos.edl lagos.mov.1.edl
