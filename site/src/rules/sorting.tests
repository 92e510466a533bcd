import ./samples { small_azure, small_coral, tally_of }

fn shoal(corals: Size, azures: Size) -> Tally {
  tally_of(List.filled(corals, small_coral) + List.filled(azures, small_azure))
}

test "sorting runs from 0 for an even mix to 100 for pure shoals" {
  expect percent_sorted([shoal(10, 10), shoal(30, 30)]) == 0
  expect percent_sorted([shoal(9, 1), shoal(1, 9)]) == 62
  expect percent_sorted([shoal(10, 0), shoal(0, 30), shoal(0, 0), shoal(1, 0)]) == 100
}

test "there's nothing to sort without two coats in company" {
  expect percent_sorted([]) is none
  expect percent_sorted([shoal(10, 0), shoal(5, 0), shoal(0, 1)]) is none
}
