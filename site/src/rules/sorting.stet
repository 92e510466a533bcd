// How well the shoals are sorted by coat.
import ./looks { Coat }
import ./tally { Tally }

// This is 100 when every fish swims only with its own coat, and 0 when it has no more of its own
// for company than it would by chance. Fish that are alone don't count, and with fewer than two
// coats there's nothing to sort.
pub fn percent_sorted(shoals: [Tally]) -> Int? {
  groups = shoals.filter(shoal => shoal.size > 1)
  by_coat = Coat.all.map(coat => groups.sum(shoal => shoal.of_coat(coat)))
  if by_coat.count(count => count > 0) < 2 { return none }

  by_chance = kinship(by_coat)
  found = groups.sum(shoal => kinship(shoal.coats))
  ((found - by_chance) / (F64(by_coat.sum()) - by_chance) * 100.0).round().to_int_clamped(0, 100)
}

// The share of a fish's companions that have its coat, added up over a group of two or more.
fn kinship(by_coat: [Int]) -> F64 {
  F64(by_coat.sum(count => count * (count - 1))) / F64(by_coat.sum() - 1)
}
