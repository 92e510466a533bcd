// The part of the panel that shows who gets eaten.
import ../rules/record { Mark, Outcome, Record, Row }
import ../rules/tally { max_oddness }

pub view Outcomes(kept: Record) {
  <OutcomeRow label="Stood out" row={kept.stood_out}/>
  <OutcomeRow label="Blended in" row={kept.blended_in}/>
  if kept.latest is some(outcome) { <p class="latest">{sentence_for(outcome)}</p> }
}

view OutcomeRow(label: Str, row: Row) {
  <div class="outcomes" role="group" aria-label={label}>
    <b>{label}</b>
    <p class="figures">
      <span class="eaten"><b>"{row.eaten}"</b>" eaten"</span>
      <span class="got-away"><b>"{row.got_away}"</b>" got away"</span>
      <span class="lost-track"><b>"{row.lost_track}"</b>" lost track"</span>
    </p>
    if row.total() > 0 {
      <div class="shares">
        <div class="eaten" style.flex-grow="{row.eaten}"></div>
        <div class="got-away" style.flex-grow="{row.got_away}"></div>
        <div class="lost-track" style.flex-grow="{row.lost_track}"></div>
      </div>
    }
  </div>
}

pub fn sentence_for(outcome: Outcome) -> Text {
  Mark { number, look, oddness } = outcome.mark
  fish = "no. {number}, a {look.build.name} {look.coat.name}"
  percent = oddness * 100 / max_oddness
  match outcome.ending {
    :eaten => "Ate {fish}, at oddness {percent}%."
    :got_away => "Missed {fish}, at oddness {percent}%."
    :lost_track(look_alikes) => "Lost {fish}, among {look_alikes} just like it."
  }
}
