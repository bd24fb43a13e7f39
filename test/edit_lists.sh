#!/bin/sh
# Has the small caller write edit lists. It has a build of its own, since the scripts run side by side.
set -eu

stet build --lib c shotfinder.stet -o dist/edl/c
make -s -f hosts/cpp/Makefile OUT=dist/edl dist/edl/list_shots
cd dist/edl
top=$PWD

fail() { echo "FAILED: $*"; exit 1; }

# Moves to an empty folder.
fresh() { cd "$top"; rm -rf work; mkdir work; cd work; }

# Runs the caller, and expects an exit status. There has to be a message exactly if that isn't 0.
run() {
  wanted=$1
  shift
  status=0
  "$top/list_shots" "$@" >"$top/printed" 2>"$top/message" || status=$?
  [ "$status" = "$wanted" ] || fail "$* gave $status, not $wanted"
  if [ "$wanted" = 0 ]; then [ ! -s "$top/message" ]; else [ -s "$top/message" ]; fi || fail "$*: the message"
}

expect_message() { grep -qF -e "$1" "$top/message" || fail "the message is $(cat "$top/message")"; }
expect_files() { [ "$(ls -A | tr '\n' /)" = "$1" ] || fail "the files are $(ls -A), not $1"; }

# Prints some bytes of one octal value.
level() { head -c "$2" /dev/zero | tr '\0' "\\$1"; }

frame=$((160 * 90 * 3))
{ level 050 $((48 * frame)); level 310 $((60 * frame)); } >lagos.rgb
cat >lagos.edl <<END
TITLE: lagos.mov 1
FCM: NON-DROP FRAME

001  AX       AA/V  C        00:00:00:00 00:00:02:00 00:00:00:00 00:00:02:00
* FROM CLIP NAME: lagos.mov
* SHOT
* LOC: 00:00:01:00 RED     REPRESENTATIVE

002  AX       AA/V  C        00:00:02:00 00:00:04:12 00:00:02:00 00:00:04:12
* FROM CLIP NAME: lagos.mov
* SHOT
* LOC: 00:00:03:06 RED     REPRESENTATIVE
END
cat >lagos.csv <<END
kind,start,end,representative
shot,0,48,24
cut,48,48,
shot,48,108,78
END

# It prints the same with a list as without, and writes only that list.
fresh
run 0 160 90 24 <../lagos.rgb
diff ../lagos.csv ../printed
expect_files ""
run 0 160 90 24 --edl lagos.mov <../lagos.rgb
diff ../lagos.csv ../printed
expect_files lagos.mov.1.edl/
diff ../lagos.edl lagos.mov.1.edl

# A second run leaves the list as it was.
run 1 160 90 24 --edl lagos.mov --start 01:00:00:00 <../lagos.rgb
expect_message "lagos.mov.1.edl already exists"
diff ../lagos.edl lagos.mov.1.edl

fresh
run 0 160 90 48/2 --edl "Ọjà Èkó 2.mov" <../lagos.rgb
sed 's/lagos.mov/Ọjà Èkó 2.mov/' ../lagos.edl | diff - "Ọjà Èkó 2.mov.1.edl"

# The options come in any order. This film opens with a fade from black to a picture of two halves.
fresh
for step in 0 1 2 3 4 5 6 7 $(yes 8 | head -n 40); do
  level "$(printf %03o $((step * 10)))" $((frame / 2))
  level "$(printf %03o $((step * 30)))" $((frame / 2))
done >../fade.rgb
run 0 160 90 30000/1001 --shots-only --start '00:00:59;20' --edl fade.mov <../fade.rgb
diff - fade.mov.1.edl <<END
TITLE: fade.mov 1
FCM: DROP FRAME

001  AX       AA/V  C        00:00:59;28 00:01:01;10 00:00:59;20 00:01:01;02
* FROM CLIP NAME: fade.mov
* SHOT
* LOC: 00:01:00;12 RED     REPRESENTATIVE
END

# Timecodes never wrap.
fresh
run 0 160 90 24 --edl lagos.mov --start 23:59:55:11 <../lagos.rgb
grep -qx '002 .* 23:59:57:11 23:59:59:23 23:59:57:11 23:59:59:23' lagos.mov.1.edl || fail "the last out"
fresh
run 1 160 90 24 --edl lagos.mov --start 23:59:55:12 <../lagos.rgb
expect_message 24:00:00:00
diff - lagos.mov.1.edl <<END
TITLE: lagos.mov 1
FCM: NON-DROP FRAME

001  AX       AA/V  C        23:59:55:12 23:59:57:12 23:59:55:12 23:59:57:12
* FROM CLIP NAME: lagos.mov
* SHOT
* LOC: 23:59:56:12 RED     REPRESENTATIVE
END

# The list covers the whole frames of an input that's cut short.
fresh
{ cat ../lagos.rgb; level 310 100; } | run 1 160 90 24 --edl lagos.mov
expect_message "partway through a frame"
diff ../lagos.edl lagos.mov.1.edl

# With no frames, a list has just its heading.
for start in 00:01:00:01 '00:10:00;00'; do
  fresh
  run 0 160 90 29.97 --edl lagos.mov --start "$start" </dev/null
  [ "$(wc -l <lagos.mov.1.edl)" -eq 2 ] || fail "an empty list from $start"
done

# Expects exit 2 with this message, no file, nothing printed, and none of the input read.
refuse() {
  fresh
  message=$1
  shift
  { run 2 160 90 "$@"; cmp - ../lagos.rgb; } <../lagos.rgb
  expect_message "$message"
  expect_files ""
  [ ! -s ../printed ] || fail "$* printed something"
}

for rate in 12.5 0 48000/1001; do refuse "rate has to be" $rate --edl lagos.mov; done
refuse "not a usable rate" 24/0 --edl lagos.mov
for start in 00:00:00:24 24:00:00:00; do refuse "no frame has" 24 --edl lagos.mov --start $start; done
refuse "no frame has" 29.97 --edl lagos.mov --start '00:01:00;01'
refuse "no frame has" 59.94 --edl lagos.mov --start '00:01:00;03'
refuse "drop frame" 24 --edl lagos.mov --start '00:00:00;00'
for start in 1:00:00:00 ""; do refuse "four fields" 24 --edl lagos.mov --start "$start"; done
for clip in "" ../lagos.mov "$(printf 'a\nb')"; do refuse "clip's name" 24 --edl "$clip"; done
refuse "not an option" 24 --edl lagos.mov --fast
refuse "not an option" 24 25
refuse "twice" 24 --edl lagos.mov --edl lagos.mov
refuse "twice" 24 --start 00:00:00:00 --edl lagos.mov --start 00:00:00:00
refuse "twice" 24 --shots-only --edl lagos.mov --shots-only
refuse "needs a value" 24 --edl
refuse "needs a value" 24 --edl lagos.mov --start
refuse "need --edl" 24 --shots-only
refuse "need --edl" 24 --start 00:00:00:00

# A thousand shots of 24 small frames each.
cd "$top"
small=$((16 * 9 * 3))
{ level 050 $((24 * small)); level 310 $((24 * small)); } >pair.rgb
cat $(yes pair.rgb | head -n 500) >many.rgb

fresh
head -c $((999 * 24 * small)) ../many.rgb | run 0 16 9 24 --edl lagos.mov
expect_files lagos.mov.1.edl/
[ "$(grep -c ' AX ' lagos.mov.1.edl)" = 999 ] || fail "a full list"
cp lagos.mov.1.edl ../full.edl

fresh
run 0 16 9 24 --edl lagos.mov <../many.rgb
expect_files lagos.mov.1.edl/lagos.mov.2.edl/
diff ../full.edl lagos.mov.1.edl
diff - lagos.mov.2.edl <<END
TITLE: lagos.mov 2
FCM: NON-DROP FRAME

001  AX       AA/V  C        00:16:39:00 00:16:40:00 00:16:39:00 00:16:40:00
* FROM CLIP NAME: lagos.mov
* SHOT
* LOC: 00:16:39:12 RED     REPRESENTATIVE
END

# A later list isn't overwritten either, and the one before it stays.
fresh
echo mine >lagos.mov.2.edl
run 1 16 9 24 --edl lagos.mov <../many.rgb
expect_message "lagos.mov.2.edl already exists"
diff ../full.edl lagos.mov.1.edl
echo mine | diff - lagos.mov.2.edl

# No list is begun for an event that reaches midnight.
fresh
run 1 16 9 24 --edl lagos.mov --start 23:43:20:00 <../many.rgb
expect_files lagos.mov.1.edl/
[ "$(grep -c ' AX ' lagos.mov.1.edl)" = 999 ] || fail "the events before midnight"

# A link isn't followed, and a name may be too long for a file.
fresh
ln -s elsewhere lagos.mov.1.edl
run 1 16 9 24 --edl lagos.mov </dev/null
run 1 16 9 24 --edl "$(level 141 300)" </dev/null
expect_message "can't write"
expect_files lagos.mov.1.edl/

# Runs the caller with room for only some blocks of 512 bytes in each file.
run_with_room() {
  fresh
  status=0
  message=$(ulimit -f "$1"; "$top/list_shots" 16 9 24 --edl lagos.mov <../many.rgb 2>&1 >/dev/null) || status=$?
  echo "$message" >../message
  [ $status = 1 ] || fail "room for $1 blocks gave $status"
  expect_message "can't write lagos.mov.1.edl"
}

# The heading and six events fit in two blocks, and the part of the seventh is taken back.
run_with_room 2
head -n $((2 + 6 * 5)) ../full.edl | diff - lagos.mov.1.edl
run_with_room 0
expect_files ""

# What's printed never lands in a list.
fresh
status=0
"$top/list_shots" 160 90 24 --edl lagos.mov <../lagos.rgb >&- 2>/dev/null || status=$?
[ $status = 1 ] || fail "a closed output gave $status"
expect_files ""

# Of several runs at once, one writes the list, and the others leave it alone.
fresh
for _ in 1 2 3 4; do
  { "$top/list_shots" 160 90 24 --edl lagos.mov <../lagos.rgb >/dev/null 2>&1 && echo 0 || echo $?; } &
done | sort | tr '\n' ' ' | grep -qx '0 1 1 1 ' || fail "runs at the same time"
diff ../lagos.edl lagos.mov.1.edl
