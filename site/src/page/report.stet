// The figures that the page shows about the pond.
import ../pond/pond { Pond }
import ../rules/looks { Coat }
import ../rules/tally { Tally }
import ./portrait { Followed, followed_in }

pub const history_seconds = 180

// `sorted` and `fear` are percentages.
pub data Reading { second: Int = 0, sorted: Int? = none, fear: Int = 0 }

// `shoals` has the largest first. `history` has a reading for each second, with the oldest first.
pub data Report {
  fish: Int = 0,
  eaten: Int = 0,
  misses: Int = 0,
  shoals: List<Tally> = [],
  now: Reading = Reading {},
  history: List<Reading> = [],
  followed: Followed = :nobody,
  is_hunting: Bool = false,
  is_full: Bool = false,
}

pub fn Report.update(edit self, pond: Pond) {
  roster = pond.fishes.roster
  (@fish, @eaten, @misses) = (roster.members.size, roster.eaten, pond.hunt.misses)
  (@is_hunting, @is_full) = (pond.hunt.pike.is_hunting, pond.is_full())
  @shoals = roster.shoals.filter(shoal => shoal.size > 0).sorted_by(shoal => -shoal.size)
  @followed = followed_in(pond)
  @now = Reading {
    second: pond.time.floor().to_int_clamped(),
    sorted: pond.percent_sorted(),
    fear: (pond.fishes.mean_fear() * 100).round().to_int_clamped(0, 100),
  }

  if @history.last()?.second != @now.second { @history.push(@now) }
  if @history.size > history_seconds + 1 { _ = @history.remove(0) }
}

// A sentence on what's going on.
pub fn Report.story(self) -> Text {
  sorted = @now.sorted else 0
  if @fish == 0 { return "The pond is empty. Pour in some fish." }
  if @is_hunting and sorted >= 85 {
    return "Among their own kind, the fish are hard to single out."
  }

  if @is_hunting {
    return "The pike is out, and it goes for whoever looks different."
  }

  if @now.fear >= 10 {
    return "The pike has gone home, and the fear is wearing off."
  }

  "All is calm, so a fish will join any larger shoal."
}

// One coat's part of one shoal, in a chart that's 1 by 1. Each shoal is a column, and each fish has
// the same area.
pub data Block { coat: Coat, x: F64, y: F64, width: F64, height: F64 }

pub fn Report.blocks(self) -> List<Block> {
  var blocks = List<Block>(), x = 0.0
  for shoal in @shoals {
    width = F64(shoal.size) / F64(@fish)
    var y = 0.0
    for coat in Coat.all {
      height = F64(shoal.of_coat(coat)) / F64(shoal.size)
      if height > 0.0 { blocks.push(Block { coat, x, y, width, height }) }
      y += height
    }

    x += width
  }

  blocks
}

// An unbroken line in the history's chart, with a point for each second from `start` on.
pub data Line { start: Int, percents: List<Int> }

fn Line.end(self) -> Int { @start + @percents.size }

// `figures` has an entry for each of the chart's seconds.
pub fn lines_through(figures: [Int?]) -> List<Line> {
  // Every point is its own second's figure, so no line crosses a second that has none.
  claim every line in result {
    every k, percent in line.percents {
      0 <= line.start + k < figures.size and figures[line.start + k] == percent
    }
  }

  // Every figure is on a line, which goes on to the next second if that has one too.
  claim every second, figure in figures {
    figure is none or any line in result {
      line.start <= second < line.end()
        and (line.end() == figures.size or figures.get(line.end()) is some(none))
    }
  }

  [Line { start: 0, percents: figures.map(figure => figure else 0) }]
}
