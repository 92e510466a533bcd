// The figures that the page shows about the pond.
import ../pond/pond { Pond }
import ../rules/looks { Coat }
import ../rules/record { Record }
import ../rules/tally { Tally }
import ./portrait { Followed, followed_in }

pub const history_seconds = 180

const calm_story = "All is calm, so a fish only wants company."
const fading_story = "The pike has gone home, and the fear is wearing off."

// `sorted` and `fear` are percentages.
pub data Reading { second: Int = 0, sorted: Int? = none, fear: Int = 0 }

// `shoals` has the largest first. `history` has a reading for each second, with the oldest first.
pub data Report {
  fish: Int = 0,
  eaten: Int = 0,
  record: Record = Record {},
  shoals: List<Tally> = [],
  now: Reading = Reading {},
  history: List<Reading> = [],
  followed: Followed = :nobody,
  is_hunting: Bool = false,
  is_calm: Bool = false,
  is_full: Bool = false,
}

pub fn Report.update(edit self, pond: Pond) {
  // The record is the pond's own, and its rows add up to the count of fish eaten.
  claim @record == pond.hunt.record
  claim if pond.records_all_eaten() { @record.stood_out.eaten + @record.blended_in.eaten == @eaten }

  // All is calm just when the pike rests, and there are fish, and none has any fear on its card.
  spec is_resting = not pond.hunt.pike.is_hunting
  spec is_any_afraid = any body in pond.fishes.swimmers { body.whole_fear() > 0 }
  claim (@story() == calm_story) == (is_resting and pond.fishes.size() > 0 and not is_any_afraid)
  claim (@story() == fading_story) == (is_resting and is_any_afraid)

  roster = pond.fishes.roster
  (@fish, @eaten, @record) = (roster.members.size, roster.eaten, pond.hunt.record)
  (@is_hunting, @is_calm, @is_full) = (pond.hunt.pike.is_hunting, pond.is_calm(), pond.is_full())
  @shoals = roster.shoals.filter(shoal => shoal.size > 0).sorted_by(shoal => -shoal.size)
  @followed = followed_in(pond)
  @now = Reading {
    second: pond.time.floor().to_int_clamped(),
    sorted: pond.percent_sorted(),
    fear: (pond.fishes.mean_fear() * 100).round().to_int_clamped(0, 100),
  }

  if @history.last()?.second != @now.second { @history.push(@now) }
  if @history.size > history_seconds + 1 { _ = @history.remove(0) }
}

// A sentence on what's going on.
pub fn Report.story(self) -> Text {
  sorted = @now.sorted else 0
  if @fish == 0 { return "The pond is empty. Pour in some fish." }
  if @is_hunting and sorted >= 85 {
    return "Among their own kind, the fish are hard to single out."
  }

  if @is_hunting {
    return "The pike is out, and it goes for whoever looks different."
  }

  if @is_calm { calm_story } else { fading_story }
}

// One coat's part of one shoal, in a chart that's 1 by 1. Each shoal is a column, and each fish has
// the same area.
pub data Block { coat: Coat, x: F64, y: F64, width: F64, height: F64 }

pub fn Report.blocks(self) -> List<Block> {
  var blocks = List<Block>(), x = 0.0
  for shoal in @shoals {
    width = F64(shoal.size) / F64(@fish)
    var y = 0.0
    for coat in Coat.all {
      height = F64(shoal.of_coat(coat)) / F64(shoal.size)
      if height > 0.0 { blocks.push(Block { coat, x, y, width, height }) }
      y += height
    }

    x += width
  }

  blocks
}

// An unbroken line in the history's chart, with a point for each second from `start` on.
pub data Line { start: Int, percents: List<Int> }

// `figures` has an entry for each of the chart's seconds.
pub fn lines_through(figures: [Int?]) -> List<Line> {
  // Every point is its own second's figure, so no line crosses a second that has none.
  claim every line in result { are_figures_from(line.start, line.percents, figures) }

  // Every figure is on a line, and a line only stops where the figures do.
  claim every second, figure in figures { figure is none or is_drawn(second, result) }
  claim every line in result { line.end() == figures.size or figures[line.end()] is none }

  var lines = List<Line>(), percents = List<Int>()
  for second, figure in figures {
    invariant are_figures_from(second - percents.size, percents, figures)
    invariant percents.is_empty() or figures.get(second) is some(some(_))
    invariant every done in 0..second - percents.size {
      figures[done] is none or is_drawn(done, lines)
    }

    percent = figure else continue
    percents.push(percent)
    if second + 1 == figures.size or figures[second + 1] is none {
      lines.push(Line { start: second + 1 - percents.size, percents })
      percents = []
    }
  }

  lines
}

spec fn Line.end(self) -> Int { @start + @percents.size }

spec fn are_figures_from(start: Int, percents: [Int], figures: [Int?]) -> Bool {
  0 <= start <= figures.size - percents.size
    and every k, percent in percents { figures[start + k] == percent }
}

spec fn is_drawn(second: Int, lines: [Line]) -> Bool {
  any line in lines { line.start <= second < line.end() }
}
