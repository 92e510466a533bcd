// The card for the fish that the viewer is following, which shows how it makes up its mind.
import ../pond/following { followed_position }
import ../pond/pond { Pond }
import ../pond/swimmer { Choice, Swimmer }
import ../rules/risk { Risk, Verdict }
import ../rules/roster { Member }
import ../rules/tally { max_oddness }
import ./folds { FoldButton }

// `oddness` and `fear` are percentages. `verdict` is from the fish's last meeting, and
// `earlier_change` is its latest change of sides, if it has stayed since.
pub data Portrait {
  member: Member,
  companions: Int,
  oddness: Int,
  fear: Int,
  verdict: Verdict?,
  earlier_change: Choice?,
}

pub type Followed = nobody | swimming(Portrait) | eaten(number: Int)

pub fn followed_in(pond: Pond) -> Followed {
  // A portrait has the choices of the very fish that's followed.
  claim every fish, member in pond.fishes.roster.members {
    if pond.followed_number == member.number {
      result is :swimming(portrait) and has_choices_of(portrait, pond.fishes.swimmers[fish])
    }
  }

  number = pond.followed_number else return :nobody
  fish = followed_position(pond) else return :eaten(number)
  (roster, body) = (pond.fishes.roster, pond.fishes.swimmers[fish])
  has_stayed = body.choice is some(latest) and not latest.verdict.is_to_go()
  :swimming(Portrait {
    member: roster.members[fish],
    companions: roster.companions_of(fish).size,
    oddness: roster.oddness_of(fish) * 100 / max_oddness,
    fear: body.whole_fear(),
    verdict: body.choice?.verdict,
    earlier_change: if has_stayed { body.change } else { none },
  })
}

spec fn has_choices_of(portrait: Portrait, body: Swimmer) -> Bool {
  has_stayed = portrait.verdict is some(verdict) and verdict.stay.total() <= verdict.go.total()
  portrait.verdict == body.choice?.verdict
    and if has_stayed {
      identical(portrait.earlier_change, body.change)
    } else {
      portrait.earlier_change is none
    }
}

pub view FollowedCard(followed: Followed) {
  if followed is :nobody { return }
  <section class="glass portrait" aria-label="The fish that you're following">
    if followed is :swimming(portrait) {
      <Heading member={portrait.member}/>
      if folds.is_open(:card) { <Details portrait={portrait}/> }
    }
    if followed is :eaten(number) { <h2>"The pike got no. {number}."</h2> }
  </section>
}

view Heading(member: Member) {
  Member { number, look, .. } = member

  <header>
    <h2>
      <span class="swatch coat-{look.coat.name}"></span>
      "No. {number}, a {look.build.name} {look.coat.name}"
    </h2>
    <FoldButton part={:card}/>
  </header>
}

view Details(portrait: Portrait) {
  <p class="figures">
    <span>
      if portrait.companions == 0 { "Alone" } else { "One of "<b>"{portrait.companions + 1}"</b> }
    </span>
    <span>"Oddness "<b>"{portrait.oddness}%"</b></span>
    <span>"Fear "<b>"{portrait.fear}%"</b></span>
  </p>
  if portrait.verdict is some(verdict) {
    <p>
      "At its last meeting, it "
      <b>
        if verdict.is_to_go() { "changed sides" } else { "stayed" }
      </b>"."
    </p>
    <Weighing verdict={verdict}/>
    if portrait.earlier_change is some(change) {
      <p>"It "<b>"changed sides"</b>" {change.whole_age().with_noun("second", "seconds")} ago."</p>
      <Weighing verdict={change.verdict}/>
    }
    <p class="legend">
      "The risk of "
      <span class="too-few">"being few"</span>
      " and of "
      <span class="standing-out">"standing out"</span>
    </p>
  } else {
    <p>"It hasn't weighed up another shoal yet."</p>
  }
}

view Weighing(verdict: Verdict) {
  highest = max(verdict.stay.total(), verdict.go.total())

  <RiskBar label="Stay" risk={verdict.stay} highest={highest}/>
  <RiskBar label="Go" risk={verdict.go} highest={highest}/>
}

view RiskBar(label: Str, risk: Risk, highest: Int) {
  <p class="risk">
    <span>{label}</span>
    <span class="bar">
      <span class="too-few" style.width="{risk.too_few * 100 / highest}%"></span>
      <span class="standing-out" style.width="{risk.standing_out * 100 / highest}%"></span>
    </span>
    <b>"{risk.total()}"</b>
  </p>
}
