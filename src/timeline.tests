const any_frame = Candidate { colors: [0; 64], sharpness: 0.0, brightness: 0.0, is_flash: false }

fn divide(roles: [Role]) -> List<Segment> {
  var timeline = Timeline.new(), segments = List<Segment>()
  for role in roles { segments.append(timeline.add(role, any_frame)) }
  if timeline.finish() is some(last) { segments.push(last) }
  segments
}

fn outline(roles: [Role]) -> Text {
  divide(roles).map(segment => "{segment.kind.name} {segment.start}-{segment.end}").join(", ")
}

test outline {
  []                                   => ""
  [:shot]                              => "shot 0-1"
  [:shot, :shot, :cut, :shot]          => "shot 0-2, cut 2-2, shot 2-4"
  [:shot, :cut, :cut]                  => "shot 0-1, cut 1-1, shot 1-2, cut 2-2, shot 2-3"
  [:shot, :dissolve, :dissolve, :shot] => "shot 0-1, dissolve 1-3, shot 3-4"
  [:fade, :shot, :fade]                => "fade 0-1, shot 1-2, fade 2-3"
}

test "there's no cut at the film's start or just after a transition" {
  expect outline([:cut, :fade, :cut]) == "shot 0-1, fade 1-2, shot 2-3"
}

test "transitions that touch become one fade" {
  expect outline([:shot, :dissolve, :fade, :dissolve, :shot]) == "shot 0-1, fade 1-4, shot 4-5"
}

test "each frame is in one segment of its own sort, and shots alternate with transitions" (
  roles: List<Role>,
) {
  segments = divide(roles)
  for frame, role in roles {
    owners = segments.filter(segment => segment.start <= frame < segment.end)
    expect owners.size == 1
    expect (owners[0].kind == :shot) == (role is :shot | :cut)
  }

  for i in 1..segments.size {
    expect (segments[i - 1].kind == :shot) != (segments[i].kind == :shot)
  }
}
