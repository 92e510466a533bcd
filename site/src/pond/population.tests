import shading { vec2 }
import ../rules/risk { Risk, Verdict }
import ../rules/samples { small_azure, small_coral }
import ./pond { Pond }
import ./trials { frighten_all, landscape, shoal_sizes }

test "a fish judges by its own fear, whatever the others feel" {
  (fear, standing_out, sizes) = each((F32(0), 0, [10, 40]), (F32(0.8), 2400, [11, 39]))
  var pond = Pond.empty(landscape, 1)
  pond.add_shoal(List.filled(39, small_azure) + [small_coral], vec2(0, 0), vec2(1, 0))
  pond.add_shoal(List.filled(10, small_coral), vec2(0, 0), vec2(1, 0))
  frighten_all(edit pond, 1 - fear)
  pond.fishes.body(39).fear = fear

  pond.fishes.consider(39, pond.fishes.shoal_of(40))
  expect shoal_sizes(pond) == sizes
  expect pond.fishes.swimmers[39].choice?.verdict == Verdict {
    stay: Risk { too_few: 100, standing_out },
    go: Risk { too_few: 363, standing_out: 0 },
  }
}
