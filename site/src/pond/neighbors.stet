// A grid that finds the fish near a place, without measuring the way to every one.
import shading { Vec2 }

const cell_size: F32 = 4
const cells_across = 64

// Each cell has a chain of fish, which starts in `first_in_cell` and goes on through
// `next_in_cell`.
pub type Neighbors {
  pub readonly places: List<Vec2>,
  first_in_cell: List<Int?>,
  next_in_cell: List<Int?>,
}

pub fn Neighbors.new(take places: List<Vec2>) -> Neighbors {
  var first_in_cell: List<Int?> = List.filled(cells_across * cells_across, none)
  var next_in_cell = List<Int?>()
  for fish, at in places {
    cell = lane_of(at.y) * cells_across + lane_of(at.x)
    next_in_cell.push(replace(edit first_in_cell[cell], fish))
  }

  Neighbors { places, first_in_cell, next_in_cell }
}

// A row or a column. The outermost ones also hold whatever is beyond them.
fn lane_of(coordinate: F32) -> Int {
  (coordinate / cell_size + F32(cells_across / 2)).floor().to_int_clamped(0, cells_across - 1)
}

pub fn Neighbors.each_within(self, radius: F32, center: Vec2, visit: fn(Int)) {
  for row in lane_of(center.y - radius)..=lane_of(center.y + radius) {
    for column in lane_of(center.x - radius)..=lane_of(center.x + radius) {
      var next = @first_in_cell[row * cells_across + column]
      while next is some(fish) {
        if (@places[fish] - center).length_squared() <= radius * radius { visit(fish) }
        next = @next_in_cell[fish]
      }
    }
  }
}

pub fn Neighbors.within(self, radius: F32, center: Vec2) -> List<Int> {
  claim every fish in result {
    0 <= fish < @places.size and (@places[fish] - center).length_squared() <= radius * radius
  }

  var found = List<Int>()
  @each_within(radius, center, fish => found.push(fish))
  found
}
