import shading { vec2 }
import ./trials { landscape }

test "a hunting pike terrifies the fish near it and unsettles the rest, and a resting one neither" {
  (menace, distance, fear) = each((1, 5, 100), (1, 23, 80), (1, 100, 60), (0, 5, 0))
  hunter = Pike { ..Pike(landscape), menace: F32(menace) }
  at = hunter.snout() + vec2(F32(distance), 0)
  var body = Swimmer { at, heading: vec2(1, 0), length: 3, fear: each(0.0, 1.0) }
  for _ in 0..31 { update_fear(edit body, hunter, 1) }
  expect body.whole_fear() == fear
}
