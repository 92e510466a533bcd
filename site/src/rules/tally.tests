import ./samples { large_azure, large_coral, small_azure, small_coral, tally_of }

test "a different coat stands out more than a different build" {
  corals = tally_of(List.filled(4, small_coral))
  expect corals.oddness_of(small_coral) == 0
  expect corals.oddness_of(large_coral) == 250
  expect corals.oddness_of(small_azure) == 750
  expect corals.oddness_of(large_azure) == 1000
}

test "oddness is the mean contrast with each companion" (look: Look, companions: List<Look>) {
  total = companions.sum(other => {
    (if other.coat == look.coat { 0 } else { 750 })
      + (Int(other.build) - Int(look.build)).abs() * 125
  })

  expected = if companions.is_empty() { 1000 } else { total / companions.size }
  expect tally_of(companions).oddness_of(look) == expected
}
