const any_frame = Candidate { colors: [0; 64], sharpness: 0.0, brightness: 0.0, is_flash: false }

fn divide(roles: [Role], margin: Margin = 0) -> List<Segment> {
  var timeline = Timeline.new(margin), segments = List<Segment>()
  for role in roles { segments.append(timeline.add(role, any_frame)) }
  segments + timeline.finish()
}

fn describe(segments: [Segment]) -> Text {
  segments.map(segment => "{segment.kind.name} {segment.start}-{segment.end}").join(", ")
}

fn outline(roles: [Role]) -> Text { describe(divide(roles)) }

test outline {
  []                                   => ""
  [:shot]                              => "shot 0-1"
  [:shot, :shot, :cut, :shot]          => "shot 0-2, cut 2-2, shot 2-4"
  [:shot, :cut, :cut]                  => "shot 0-1, cut 1-1, shot 1-2, cut 2-2, shot 2-3"
  [:shot, :dissolve, :dissolve, :shot] => "shot 0-1, dissolve 1-3, shot 3-4"
  [:fade, :shot, :fade]                => "fade 0-1, shot 1-2, fade 2-3"
}

test "there's no cut at the film's start or just after a transition" {
  expect outline([:cut, :fade, :cut]) == "shot 0-1, fade 1-2, shot 2-3"
}

test "transitions that touch become one fade" {
  expect outline([:shot, :dissolve, :fade, :dissolve, :shot]) == "shot 0-1, fade 1-4, shot 4-5"
}

test "each frame is in one segment of its own sort, and shots alternate with transitions" (
  roles: List<Role>,
) {
  segments = divide(roles)
  for frame, role in roles {
    owners = segments.filter(segment => segment.start <= frame < segment.end)
    expect owners.size == 1
    expect (owners[0].kind == :shot) == (role is :shot | :cut)
  }

  for i in 1..segments.size {
    expect (segments[i - 1].kind == :shot) != (segments[i].kind == :shot)
  }
}

// Each character is a frame: c for a cut, f for a fade, d for a dissolve, and a dot for any other.
fn roles_of(film: Str) -> List<Role> {
  film.bytes.map(letter => match letter {
    'c' => Role.cut
    'f' => Role.fade
    'd' => Role.dissolve
    else => Role.shot
  })
}

fn with_margin(film: Str, margin: Margin) -> Text { describe(divide(roles_of(film), margin)) }

test with_margin {
  "....dd....", 2 => "shot 0-2, dissolve 2-8, shot 8-10"
  "....ddc...", 2 => "shot 0-2, dissolve 2-8, shot 8-10"
  "...df...", 1   => "shot 0-2, fade 2-6, shot 6-8"
  "f......f", 2   => "fade 0-3, shot 3-5, fade 5-8"
  "..c..", 48     => "shot 0-2, cut 2-2, shot 2-5"
  "ff", 48        => "fade 0-2"
  "", 48          => ""
}

test "a shot that's too short for its margins keeps the frame that's farthest from them" {
  margin = each(2, 3, 48)
  expect with_margin("...d...", margin) == "shot 0-1, dissolve 1-6, shot 6-7"
  expect with_margin("..c.f..c.", margin)
    == "shot 0-2, cut 2-2, shot 2-3, fade 3-6, shot 6-7, cut 7-7, shot 7-9"
  expect with_margin("d.....f", margin) == "dissolve 0-3, shot 3-4, fade 4-7"
  expect with_margin("d....d", margin) == "dissolve 0-3, shot 3-4, dissolve 4-6"
  expect with_margin("f.d", margin) == "fade 0-1, shot 1-2, dissolve 2-3"
}

test "a transition comes back as soon as the next shot has room for both of its margins" {
  margin = each(0, 1, 48)
  var timeline = Timeline.new(margin)
  for role in roles_of("d" + ".".repeat(2 * margin)) {
    expect timeline.add(role, any_frame).is_empty()
  }

  expect describe(timeline.add(:shot, any_frame)) == "dissolve 0-{1 + margin}"
}

// A slow model. In each round, every fade and dissolve takes one more frame from the shot after it,
// and then one from the shot before it, unless that shot is down to its last.
fn widened(take segments: List<Segment>, margin: Margin) -> List<Segment> {
  for _ in 0..margin {
    for at in 0..segments.size {
      if segments[at].kind is :shot | :cut { continue }
      if segments.get(at + 1) is some(after) and after.end - after.start > 1 {
        segments[at].end += 1
        segments[at + 1].start += 1
      }

      if segments.get(at - 1) is some(before) and before.end - before.start > 1 {
        segments[at].start -= 1
        segments[at - 1].end -= 1
      }
    }
  }

  segments
}

type Pause = Int where 0 <= it <= 110
type Edit = List<(Role, Pause)> where it.size <= 8

test "margins match a model, and each representative is chosen from what's left" (
  edits: Edit,
  margin: Margin,
) {
  roles = edits.flat_map(((role, pause)) => [role] + List.filled(pause, Role.shot))
  frames = List.filled_by(roles.size, at => {
    Candidate { ..any_frame, sharpness: F64(at * 37 % 101), is_flash: at % 7 == 0 }
  })

  var timeline = Timeline.new(margin), segments = List<Segment>()
  for at, role in roles { segments.append(timeline.add(role, frames[at])) }

  var expected = widened(divide(roles), margin)
  for edit segment in expected {
    if segment.kind != :shot { continue }
    segment.representative =
      segment.start + representative.choose(frames[segment.start..segment.end])
  }

  expect segments + timeline.finish() == expected
}

test "every short film's margins match the model" {
  margin = each(1, 2, 3)
  for number in 0..4.pow(7) {
    roles = List.filled_by(7, at => Role.all[number / 4.pow(at) % 4])
    expect describe(divide(roles, margin)) == describe(widened(divide(roles), margin))
  }
}
