import shading { vec2 }
import ../pond/trials { frighten_all, gold_among_azures, landscape, meet }
import ../rules/samples { small_azure, small_coral }

test "the portrait stays with its fish when another is eaten, and ends when it is" {
  var pond = Pond.empty(landscape, 1)
  pond.add_shoal([small_coral, small_coral, small_azure, small_azure], vec2(0, 0), vec2(1, 0))
  frighten_all(edit pond, 0.25)
  expect followed_in(pond) == :nobody

  pond.follow_nearest(pond.fishes.swimmers[3].at)
  expect followed_in(pond) is :swimming(Portrait { companions: 3, oddness: 50, fear: 25, .. })
  pond.fishes.remove_eaten(2)
  expect followed_in(pond) is :swimming(Portrait { companions: 2, oddness: 75, .. })
  pond.fishes.remove_eaten(2)
  expect followed_in(pond) == :eaten(4)

  pond.follow_nearest(vec2(60, 40))
  expect followed_in(pond) == :nobody
}

const with_azures = Risk { too_few: 200, standing_out: 3000 }
const with_golds = Risk { too_few: 400, standing_out: 0 }

fn portrait_in(pond: Pond) -> Portrait {
  :swimming(portrait) = followed_in(pond) else panic("no fish is being followed")
  portrait
}

test "a fish that changes sides, and stays half a second later, is shown to have stayed" {
  var pond = gold_among_azures()
  meet(edit pond, :gold)
  expect portrait_in(pond).verdict == Verdict { stay: with_azures, go: with_golds }

  for _ in 0..30 { pond.step(1.0 / 60.0) }
  meet(edit pond, :azure)
  expect portrait_in(pond).verdict == Verdict { stay: with_golds, go: with_azures }
}
