// How the pike's stalks have ended, for the marks that stood out and for those that blended in.
import ./looks { Look }

const least_oddness_to_stand_out = 200

// The fish that the pike had marked, as it was when the stalk's time was up.
pub data Mark { number: Int, look: Look, oddness: Int }

pub type Ending = eaten | got_away | lost_track(look_alikes: Int)

pub data Outcome { mark: Mark, ending: Ending }

pub data Row { eaten: Int = 0, got_away: Int = 0, lost_track: Int = 0 }

pub fn Row.total(self) -> Int { @eaten + @got_away + @lost_track }

pub data Record { stood_out: Row = Row {}, blended_in: Row = Row {}, latest: Outcome? = none }

pub fn Record.got_away(self) -> Int {
  // The panel's total is that of its two rows.
  claim result == @stood_out.got_away + @blended_in.got_away

  @stood_out.got_away + @blended_in.got_away
}

pub fn Record.add(edit self, mark: Mark, ending: Ending) {
  claim adds_only(old self, self, Outcome { mark, ending })

  edit row = if mark.oddness >= least_oddness_to_stand_out { @stood_out } else { @blended_in }
  match ending {
    :eaten => row.eaten += 1
    :got_away => row.got_away += 1
    :lost_track(_) => row.lost_track += 1
  }

  @latest = Outcome { mark, ending }
}

// That outcome is now the latest, and its own count has gone up by one. No other count has changed.
pub spec fn adds_only(before: Record, after: Record, outcome: Outcome) -> Bool {
  after.latest == outcome
    and if outcome.mark.oddness >= 200 {
      counts(before.stood_out, after.stood_out, outcome.ending)
        and after.blended_in == before.blended_in
    } else {
      counts(before.blended_in, after.blended_in, outcome.ending)
        and after.stood_out == before.stood_out
    }
}

spec fn counts(before: Row, after: Row, ending: Ending) -> Bool {
  after.eaten - before.eaten == (if ending is :eaten { 1 } else { 0 })
    and after.got_away - before.got_away == (if ending is :got_away { 1 } else { 0 })
    and after.lost_track - before.lost_track == (if ending is :lost_track(_) { 1 } else { 0 })
}
