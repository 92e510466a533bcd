// The card for the fish that the viewer is following, which shows how it makes up its mind.
import ../pond/pond { Pond }
import ../rules/risk { Risk, Verdict }
import ../rules/roster { Member }
import ../rules/tally { max_oddness }

// `oddness` and `fear` are percentages.
pub data Portrait { member: Member, companions: Int, oddness: Int, fear: Int, verdict: Verdict? }

pub type Followed = nobody | swimming(Portrait) | eaten(number: Int)

pub fn followed_in(pond: Pond) -> Followed {
  // A portrait has the latest choice of the very fish that's followed.
  claim every fish, member in pond.fishes.roster.members {
    if pond.followed == member.number {
      result is :swimming(portrait)
        and portrait.verdict == pond.fishes.swimmers[fish].choice?.verdict
    }
  }

  number = pond.followed else return :nobody
  fish = pond.fishes.find(number) else return :eaten(number)
  (roster, body) = (pond.fishes.roster, pond.fishes.swimmers[fish])
  :swimming(Portrait {
    member: roster.members[fish],
    companions: roster.companions_of(fish).size,
    oddness: roster.oddness_of(fish) * 100 / max_oddness,
    fear: body.whole_fear(),
    verdict: body.choice?.verdict,
  })
}

pub view FollowedCard(followed: Followed) {
  if followed is :nobody { return }
  <section class="glass portrait" aria-label="The fish that you're following">
    if followed is :swimming(portrait) { <Details portrait={portrait}/> }
    if followed is :eaten(number) { <h2>"The pike got no. {number}."</h2> }
  </section>
}

view Details(portrait: Portrait) {
  Member { number, look, .. } = portrait.member

  <h2>
    <span class="swatch coat-{look.coat.name}"></span>
    "No. {number}, a {look.build.name} {look.coat.name}"
  </h2>
  <p class="figures">
    <span>
      if portrait.companions == 0 { "Alone" } else { "One of "<b>"{portrait.companions + 1}"</b> }
    </span>
    <span>"Oddness "<b>"{portrait.oddness}%"</b></span>
    <span>"Fear "<b>"{portrait.fear}%"</b></span>
  </p>
  if portrait.verdict is some(verdict) {
    <Weighing verdict={verdict}/>
  } else {
    <p>"It hasn't weighed up another shoal yet."</p>
  }
}

view Weighing(verdict: Verdict) {
  highest = max(verdict.stay.total(), verdict.go.total())

  <p>
    "At its last meeting, it "
    <b>
      if verdict.is_to_go() { "changed sides" } else { "stayed" }
    </b>"."
  </p>
  <RiskBar label="Stay" risk={verdict.stay} highest={highest}/>
  <RiskBar label="Go" risk={verdict.go} highest={highest}/>
  <p class="legend">
    "The risk of "
    <span class="too-few">"being few"</span>
    " and of "
    <span class="standing-out">"standing out"</span>
  </p>
}

view RiskBar(label: Str, risk: Risk, highest: Int) {
  <p class="risk">
    <span>{label}</span>
    <span class="bar">
      <span class="too-few" style.width="{risk.too_few * 100 / highest}%"></span>
      <span class="standing-out" style.width="{risk.standing_out * 100 / highest}%"></span>
    </span>
    <b>"{risk.total()}"</b>
  </p>
}
