import ../rules/samples { tally_of }
import ./trials { landscape, run_for }

test "left alone, the pond sorts and blends by turns, and makes up its losses" {
  set_time_limit(2m)
  var pond = Pond.stocked(landscape, 4)
  stock = tally_of(pond.fishes.roster.members.map(member => member.look))
  for _ in 0..3 {
    run_for(edit pond, 80)
    expect pond.percent_sorted() is some(85..=100) and pond.fishes.size() < stock.size
    run_for(edit pond, 70)
    expect pond.percent_sorted() is some(0..=15)
    expect tally_of(pond.fishes.roster.members.map(member => member.look)) == stock
  }
}
