import ./samples { large_coral, small_azure, small_coral, tally_of }

// Pours these fish in as one shoal, and returns it.
fn add_shoal(edit roster: Roster, looks: [Look]) -> Int {
  first = roster.members.size
  for look in looks { _ = roster.pour(look) }
  roster.split_off(List.filled_by(looks.size, k => first + k))
}

fn sizes(roster: Roster) -> List<Int> {
  roster.shoals.map(counted => counted.size).filter(size => size > 0).sorted()
}

test "a new fish is a shoal of one, until it joins another" {
  var roster = Roster()
  first = roster.pour(small_coral)
  _ = roster.pour(small_azure)
  expect sizes(roster) == [1, 1]
  expect roster.consider(1, first, 100).is_to_go()
  expect sizes(roster) == [2]
}

test "the odd one leaves for its own kind, but only when it's afraid" {
  var roster = Roster()
  _ = add_shoal(edit roster, List.filled(30, small_azure) + [small_coral])
  corals = add_shoal(edit roster, List.filled(12, small_coral))
  expect not roster.consider(30, corals, 0).is_to_go()
  expect not roster.consider(0, corals, 100).is_to_go()
  expect sizes(roster) == [12, 31]
  expect roster.consider(30, corals, 100).is_to_go()
  expect sizes(roster) == [13, 30]
}

test "the pike picks the oddest fish of those in reach" {
  var roster = Roster()
  _ = add_shoal(edit roster, [small_coral, small_coral, large_coral, small_azure, small_coral])
  _ = roster.pour(small_coral)
  expect roster.most_conspicuous([0, 1, 2, 3, 4, 5]) == 5
  expect roster.most_conspicuous([0, 1, 2, 3, 4]) == 3
  expect roster.most_conspicuous([0, 2, 4]) == 2
  expect roster.most_conspicuous([4, 0, 1]) == 4
  expect roster.most_conspicuous([]) is none
}

type Event = pour(Look) | meet(u8, u8, Fear) | split(List<u8>) | eat(u8)

fn apply(edit roster: Roster, event: Event) {
  count = roster.members.size
  match event {
    :pour(look) => _ = roster.pour(look)
    _ if count == 0 => return
    :meet(fish, met, fear) => {
      other = roster.members[met % count].shoal
      if other != roster.members[fish % count].shoal {
        _ = roster.consider(fish % count, other, fear)
      }
    }
    :split(parted) => _ = roster.split_off(parted.map(fish => Int(fish) % count))
    :eat(fish) => roster.remove_eaten(fish % count)
  }
}

test "the tallies match a fresh count after anything that happens" (events: List<Event>) {
  var roster = Roster()
  for event in events {
    apply(edit roster, event)
    for shoal, counted in roster.shoals {
      expect counted
        == tally_of(roster.members.filter(fish => fish.shoal == shoal).map(fish => fish.look))
    }
  }
}
