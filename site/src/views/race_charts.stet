// How each district's race really went, week by week, beside what the polls said of the mayor.
import ../rules/briefing { campaign_weeks }
import ../rules/contest { Contest }
import ../rules/force { Play }
import ../rules/hindsight { total_after }
import ../rules/poll { Poll, margin_of_error }
import ../rules/sides { Side }

const week_width = 20
const plot_height = 80

pub view RaceCharts(count: List<Contest>, polls: List<Poll>) {
  live largest =
    count.flat_map(contest => [contest.total(:you), contest.total(:rival)]).max() else 0

  // The charts share a scale, which ends at a round number that's above any poll.
  live top = (@largest + margin_of_error).ceil_div(10) * 10

  <div class="races">
    for contest in count.reversed() { <Race contest={contest} polls={polls} top={@top}/> }
    <ul class="key">
      <li><i class="side-you"></i> "Your true total"</li>
      <li><i class="side-rival"></i> "The mayor's true total"</li>
      <li><i class="dot"></i> "The mayor in the polls"</li>
      if count.any(contest => contest.in_order().any(play => play.is_hushed())) {
        <li><i class="shade"></i> "Hushed up, so not in the polls"</li>
      }
    </ul>
  </div>
}

view Race(contest: Contest, polls: List<Poll>, top: Int) {
  <figure id="race-{contest.district.name}">
    <figcaption>{contest.district.title}</figcaption>
    <svg viewBox="-14 -6 120 100" role="img" aria-label={describe(contest)}>
      for level in [0, top / 2, top] {
        <path class="rule" d="M 0 {y(level, top)} H {campaign_weeks * week_width}"/>
        <text class="level" x="-4" y={y(level, top) + 2}>{level}</text>
      }
      for side in [Side.rival, :you] {
        if hushed_card(contest, side) is some(play) {
          <polygon class="gap gap-{side.name}" points={gap(contest, side, play, top)}/>
        }
        <polyline class="side-{side.name}" points={line(contest, side, top)}/>
      }
      for i, poll in polls key i {
        x = (i + 1) * week_width
        <circle cx={x} cy={y(poll.figure(:rival, contest.district), top)} r="2"/>
        <text x={x} y={plot_height + 10}>"wk {i + 1}"</text>
      }
    </svg>
    for side in [Side.rival, :you] {
      play = hushed_card(contest, side) else continue
      <p class="gap-{side.name}">
        if side == :you { "You" } else { "The mayor" }
        " hushed up {play.force} from week {play.week}."
      </p>
    }
  </figure>
}

fn y(amount: Int, top: Int) -> Int { plot_height - amount * plot_height / top }

fn point(week: Int, amount: Int, top: Int) -> Text { "{week * week_width},{y(amount, top)}" }

// The totals begin with week 0, before any card was played.
fn weekly_totals(contest: Contest, side: Side) -> List<Int> {
  List.filled_by(campaign_weeks + 1, week => total_after(week, contest.plays.of(side)))
}

fn line(contest: Contest, side: Side, top: Int) -> Text {
  totals = weekly_totals(contest, side)
  List.filled_by(totals.size, week => point(week, totals[week], top)).join(" ")
}

fn hushed_card(contest: Contest, side: Side) -> Play? {
  contest.plays.of(side).first_where(play => play.is_hushed())
}

// The outline of what the polls left out: along the true total, and back along the rest of it.
fn gap(contest: Contest, side: Side, hushed: Play, top: Int) -> Text {
  totals = weekly_totals(contest, side)
  var points = List<Text>()
  for week in hushed.week - 1..=campaign_weeks { points.push(point(week, totals[week], top)) }
  for week in reverse hushed.week..=campaign_weeks {
    points.push(point(week, totals[week] - hushed.force, top))
  }

  points.join(" ")
}

fn describe(contest: Contest) -> Text {
  yours = weekly_totals(contest, :you)[1..].map(total => "{total}").join(", ")
  theirs = weekly_totals(contest, :rival)[1..].map(total => "{total}").join(", ")
  "Week by week, you had {yours}, and the mayor had {theirs}."
}
