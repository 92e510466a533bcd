import shading { vec2 }
import ../pond/trials { frighten_all, landscape }
import ../rules/samples { small_azure, small_coral }

fn report_on(pond: Pond) -> Report {
  var report = Report {}
  report.update(pond)
  report
}

test "the chart has a column for each shoal, with the largest first" {
  var pond = Pond.empty(landscape, 1)
  pond.add_shoal(List.filled(4, small_azure), vec2(0, 0), vec2(1, 0))
  pond.add_shoal(List.filled(9, small_azure) + List.filled(3, small_coral), vec2(0, 0), vec2(1, 0))
  expect report_on(pond).blocks() == [
    Block { coat: :coral, x: 0.0, y: 0.0, width: 0.75, height: 0.25 },
    Block { coat: :azure, x: 0.0, y: 0.25, width: 0.75, height: 0.75 },
    Block { coat: :azure, x: 0.75, y: 0.0, width: 0.25, height: 1.0 },
  ]
}

test "the story follows the pike and the fear" {
  var pond = Pond.stocked(landscape, 1)
  expect report_on(pond).story().starts_with("All is calm")
  frighten_all(edit pond, 0.4)
  expect report_on(pond).story().starts_with("The pike has gone") and report_on(pond).now.fear == 40
  pond.hunt.pike.lead_to(vec2(0, 0))
  expect report_on(pond).story().starts_with("The pike is out")
  expect Report { ..report_on(pond), now: Reading { sorted: 90 } }.story().starts_with("Among")
}

test "all isn't calm while one fish in a hundred has a fear of 1%" {
  var pond = Pond.empty(landscape, 1)
  pond.add_shoal(List.filled(100, small_coral), vec2(0, 0), vec2(1, 0))
  pond.fishes.body(57).fear = 0.01
  expect report_on(pond).story() == "The pike has gone home, and the fear is wearing off."

  // Its card would round this to 0%.
  pond.fishes.body(57).fear = 0.004
  expect report_on(pond).story() == "All is calm, so a fish only wants company."
}

test "the history has one reading a second, for the last three minutes" {
  var pond = Pond.empty(landscape, 1), report = Report {}
  for _ in 0..800 {
    pond.time += 0.25
    report.update(pond)
  }

  expect report.history.map(reading => reading.second) == List.filled_by(181, k => 20 + k)
}
