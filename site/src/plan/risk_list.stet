// Which transfer the late days were lost at.
import unicode
import ../rules/legs { Leg }
import ../rules/risk { Journey, Outcome }

pub view RiskList(route: List<Leg>, journeys: List<Journey>) {
  late = journeys.count(journey => journey.outcome != :on_time)

  <h2>"Where the risk is"</h2>
  if late == 0 {
    <p class="muted">"No day was late. Try a later time to see what gives way first."</p>
    return
  }

  <ol class="risks">
    for found in risk.ranked(route, journeys) {
      <li class.muted={found.days == 0}>
        <span class="cause">{describe(route, found.cause)}</span>
        <b>"{found.days} of {late.with_noun("late day", "late days")}"</b>
        <div class="track"><div style.width="{100 * found.days / late}%"></div></div>
      </li>
    }
  </ol>
}

pub fn describe(route: [Leg], outcome: Outcome) -> Text {
  match outcome {
    :on_time => "On time"
    :ran_late => "Running late with no connection to blame"
    :missed(at) => {
      onto = "{unicode.lower(route[at].mode.label)} at {route[at].from}"
      before =
        route[..at].last_where(leg => leg.mode.has_timetable) else return "Catching the {onto}"
      "Changing from {unicode.lower(before.mode.label)} to {onto}"
    }
  }
}
