import /tests/segments { cut, dissolve, fade, shot }

fn lists_for(rate: F64, start: Str = "00:00:00:00", shots_only: Bool = false) -> EditLists {
  EditLists.new("lagos.mov", rate, start, shots_only)
}

// The whole text of each list.
fn write(take lists: EditLists, segments: [Segment]) -> List<Text> {
  var pieces: List<Piece> = [lists.opening()]
  for segment in segments {
    if lists.add(segment) is some(piece) { pieces.push(piece) }
  }

  var texts = List<Text>()
  for piece in pieces {
    if piece.list > texts.size { texts.push("") }
    expect piece.list == texts.size
    texts[piece.list - 1].add(piece.text.utf8_lossy())
  }

  texts
}

// One list's events, each as its number, its four timecodes, its note and any marker.
fn outline(lists: [Text]) -> List<Text> {
  expect lists.size == 1
  var events = List<Text>()
  for line in lists[0].lines() {
    match line.words().list() {
      [number, "AX", "AA/V", "C", a, b, c, d] => events.push("{number} {a} {b} {c} {d}")
      ["*", word] | ["*", "LOC:", word, _, _] => events[events.size - 1].add(" {word}")
      else => {}
    }
  }

  events
}

test "a list has exactly this form" {
  clip = each("lagos.mov", "Ọjà Èkó 2.mov")
  lists = EditLists.new(clip, 24.0, "00:00:00:00", false)
  expect write(lists, [shot(0, 48, 24), cut(48), shot(48, 108, 78)]) == [
    """
      TITLE: {clip} 1
      FCM: NON-DROP FRAME

      001  AX       AA/V  C        00:00:00:00 00:00:02:00 00:00:00:00 00:00:02:00
      * FROM CLIP NAME: {clip}
      * SHOT
      * LOC: 00:00:01:00 RED     REPRESENTATIVE

      002  AX       AA/V  C        00:00:02:00 00:00:04:12 00:00:02:00 00:00:04:12
      * FROM CLIP NAME: {clip}
      * SHOT
      * LOC: 00:00:03:06 RED     REPRESENTATIVE

      """,
  ]
}

fn mixed_film() -> List<Segment> {
  [
    fade(0, 24),
    shot(24, 124, 70),
    dissolve(124, 136),
    shot(136, 200, 160),
    cut(200),
    shot(200, 201, 200),
  ]
}

test "each shot, fade and dissolve is an event, and only a shot has a marker" {
  expect outline(write(lists_for(25.0, "10:00:00:00"), mixed_film())) == [
    "001 10:00:00:00 10:00:00:24 10:00:00:00 10:00:00:24 FADE",
    "002 10:00:00:24 10:00:04:24 10:00:00:24 10:00:04:24 SHOT 10:00:02:20",
    "003 10:00:04:24 10:00:05:11 10:00:04:24 10:00:05:11 DISSOLVE",
    "004 10:00:05:11 10:00:08:00 10:00:05:11 10:00:08:00 SHOT 10:00:06:10",
    "005 10:00:08:00 10:00:08:01 10:00:08:00 10:00:08:01 SHOT 10:00:08:00",
  ]
}

test "segments that are refused leave the list the same" {
  film = mixed_film()
  var offered = lists_for(25.0, "10:00:00:00"), plain = lists_for(25.0, "10:00:00:00")
  expect offered.add(film[0]) == plain.add(film[0])
  expect offered.add(shot(25, 124, 70)) fails :out_of_order
  expect offered.add(shot(23, 124, 70)) fails :out_of_order
  expect offered.add(shot(24, 124, 124)) fails :impossible
  expect offered.add(shot(24, 1_260_000, 70)) fails :past_midnight
  expect write(offered, film[1..]) == write(plain, film[1..])
}

test "shots only closes the gaps" {
  expect outline(write(lists_for(25.0, "10:00:00:00", true), mixed_film())) == [
    "001 10:00:00:24 10:00:04:24 10:00:00:00 10:00:04:00 SHOT 10:00:01:21",
    "002 10:00:05:11 10:00:08:00 10:00:04:00 10:00:06:14 SHOT 10:00:04:24",
    "003 10:00:08:00 10:00:08:01 10:00:06:14 10:00:06:15 SHOT 10:00:06:14",
  ]
}

test "a semicolon in the start asks for drop frame" {
  film = [
    shot(0, 1800, 900),
    cut(1800),
    shot(1800, 17_982, 3598),
    cut(17_982),
    shot(17_982, 107_892, 20_000),
  ]
  dropping = write(lists_for(30_000.0 / 1001.0, "00:00:00;00"), film)
  expect dropping[0].starts_with("TITLE: lagos.mov 1\nFCM: DROP FRAME\n\n")
  expect outline(dropping) == [
    "001 00:00:00;00 00:01:00;02 00:00:00;00 00:01:00;02 SHOT 00:00:30;00",
    "002 00:01:00;02 00:10:00;00 00:01:00;02 00:10:00;00 SHOT 00:02:00;02",
    "003 00:10:00;00 01:00:00;00 00:10:00;00 01:00:00;00 SHOT 00:11:07;10",
  ]

  plain = write(lists_for(30_000.0 / 1001.0), film)
  expect plain[0].starts_with("TITLE: lagos.mov 1\nFCM: NON-DROP FRAME\n\n")
  expect outline(plain) == [
    "001 00:00:00:00 00:01:00:00 00:00:00:00 00:01:00:00 SHOT 00:00:30:00",
    "002 00:01:00:00 00:09:59:12 00:01:00:00 00:09:59:12 SHOT 00:01:59:28",
    "003 00:09:59:12 00:59:56:12 00:09:59:12 00:59:56:12 SHOT 00:11:06:20",
  ]
}

test "59.94 skips four numbers, and 23.976 counts 24 frames to a second" {
  expect outline(write(lists_for(59.94, "00:00:59;59"), [shot(0, 2, 1)]))
    == ["001 00:00:59;59 00:01:00;05 00:00:59;59 00:01:00;05 SHOT 00:01:00;04"]
  expect outline(write(lists_for(24_000.0 / 1001.0), [shot(0, 86_400, 100)]))
    == ["001 00:00:00:00 01:00:00:00 00:00:00:00 01:00:00:00 SHOT 00:00:04:04"]
}

// Shots of 24 frames, each with a cut after it.
fn many_shots(count: Int) -> List<Segment> {
  var film = List<Segment>()
  for at in 0..24 * count by 24 { film.extend([shot(at, at + 24, at + 12), cut(at + 24)]) }
  film
}

test "the thousandth event starts another list" {
  full = write(lists_for(24.0), many_shots(999))
  expect outline(full).last()
    == "999 00:16:38:00 00:16:39:00 00:16:38:00 00:16:39:00 SHOT 00:16:38:12"
  expect write(lists_for(24.0), many_shots(1000)) == [
    full[0],
    """
      TITLE: lagos.mov 2
      FCM: NON-DROP FRAME

      001  AX       AA/V  C        00:16:39:00 00:16:40:00 00:16:39:00 00:16:40:00
      * FROM CLIP NAME: lagos.mov
      * SHOT
      * LOC: 00:16:39:12 RED     REPRESENTATIVE

      """,
  ]
}

test "with no events, there's one list with just its heading" {
  heading = "TITLE: lagos.mov 1\nFCM: NON-DROP FRAME\n"
  expect write(lists_for(24.0), []) == [heading]
  expect write(lists_for(24.0, shots_only: true), [fade(0, 24)]) == [heading]
}

test "a start has to name a frame at a rate that has timecodes" {
  expect lists_for(12.5) fails :rate
  expect lists_for(24.0, "1:00:00:00") fails :malformed_start
  expect lists_for(each(23.976, 24.0, 30.0, 60.0), "00:00:00;00") fails :no_drop_frame
  expect lists_for(
    24.0,
    each("00:00:00:24", "00:00:60:00", "00:60:00:00", "24:00:00:00"),
  ) fails :no_such_start
  expect lists_for(29.97, "00:01:00;01") fails :no_such_start
  expect lists_for(59.94, "00:01:00;03") fails :no_such_start
  expect lists_for(29.97, each("00:10:00;00", "00:01:00:01", "00:01:00;02", "00:01:01;00")) succeeds
}

test "a clip's name can't be empty, or have a slash or a control character" {
  name =
    each("", "a/b", "/", "a\nb", "a\r", "\t", "a\u{0}", "\u{1f}", "\u{7f}", "a\u{80}", "\u{9f}")
  expect EditLists.new(name, 24.0, "00:00:00:00", false) fails :clip_name
}

test "any other name is written as it's given, even if it isn't UTF-8" {
  name = each(concat([" ~\u{a0}"]), concat([".."]), concat(["caf", [0xe9, 0x85], ".mov"]))
  expect EditLists.new(name, 24.0, "00:00:00:00", false).opening().text
    == concat(["TITLE: ", name, " 1\nFCM: NON-DROP FRAME\n"])
}
