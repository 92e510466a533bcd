import ./samples { small_azure, small_coral, tally_of }

fn coral_would_go(from: [Look], to: [Look], fear: Fear) -> Bool {
  stay = judge(small_coral, tally_of(from), fear)
  go = judge(small_coral, tally_of(to), fear)
  Verdict { stay, go }.is_to_go()
}

test "a calm fish prefers a crowd of strangers, and a frightened one a few of its own kind" {
  (kin, crowd) = (List.filled(9, small_coral), List.filled(79, small_azure))
  expect coral_would_go(kin, crowd, 0) and not coral_would_go(crowd, kin, 0)
  expect coral_would_go(crowd, kin, 100) and not coral_would_go(kin, crowd, 100)
  expect judge(small_coral, tally_of(crowd), 40) == Risk { too_few: 50, standing_out: 1200 }
}

// A fish that's far from a hunting pike has a fear of 60.
test "only a fish that's near the pike will leave a crowd of strangers for one twin" {
  expect not coral_would_go(List.filled(79, small_azure), [small_coral], 60)
  expect coral_would_go(List.filled(79, small_azure), [small_coral], 100)
}

test "any company is safer than none" (first: Look, others: List<Look>, fear: Fear) {
  expect coral_would_go([], others + [first], fear)
}

test "a fish stays if both shoals are alike" (companions: List<Look>, fear: Fear) {
  expect not coral_would_go(companions, companions, fear)
}
