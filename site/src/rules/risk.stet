// How a fish weighs the safety of numbers against the danger of standing out.
import ./looks { Look }
import ./tally { Tally }

pub const max_fear = 100
pub type Fear = Int where 0 <= it <= max_fear

// The danger of swimming in the open, which the fish of a shoal share equally.
const shared_danger = 4000

// This has to outweigh the safety of one large shoal even where each coat has only a few fish, or a
// small pond would never sort.
const oddness_weight = 4

pub data Risk { too_few: Int, standing_out: Int }

pub fn Risk.total(self) -> Int { @too_few + @standing_out }

// A calm fish only counts its companions. The more afraid it is, the more it minds looking odd.
pub fn judge(look: Look, companions: Tally, fear: Fear) -> Risk {
  require companions.size >= 0

  claim result.total()
    == 4000 / (companions.size + 1) + 4 * companions.oddness_of(look) * fear / 100

  Risk {
    too_few: shared_danger / (companions.size + 1),
    standing_out: oddness_weight * companions.oddness_of(look) * fear / max_fear,
  }
}

// What a fish made of its own shoal and of another.
pub data Verdict { stay: Risk, go: Risk }

// A tie isn't a reason to move.
pub fn Verdict.is_to_go(self) -> Bool { @go.total() < @stay.total() }
