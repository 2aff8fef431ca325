// One district's cards on election night, being turned over.
import ../rules/contest { Contest, Fate, total_force }
import ../rules/force { Play }
import ../rules/sides { Side }
import ../state
import ./box_fit { BoxFit }
import ./cards { CardBack, CardFace }
import ./favor_badge { FavorBadge }
import ./landmarks { Landmark }

// `face_up` has the cards that have been turned so far.
pub view BallotBox(contest: Contest, face_up: List<Play>, is_declared: Bool) {
  <header>
    <Landmark district={contest.district}/>
    <h2>{contest.district.title} <small>" {contest.district.seats} seats"</small></h2>
  </header>
  <BoxFit contest={contest}>
    for side in [Side.rival, :you] {
      <Row contest={contest} side={side} face_up={face_up} is_declared={is_declared}/>
    }
  </BoxFit>
}

view Row(contest: Contest, side: Side, face_up: List<Play>, is_declared: Bool) {
  live plays = contest.plays.of(side)

  <div class="tally tally-{side.name}" class.won={is_declared and contest.winner() == side}>
    <p class="score">
      <span>
        if side == :you { "You" } else { "Mayor" }
      </span>
      <b>{total_force(@plays.filter(play => face_up.has(play)))}</b>
    </p>
    if @plays.is_empty() { <p class="absent">"Never came"</p> }
    <ul>
      for play in @plays key play.card.number {
        <li>
          if face_up.has(play) {
            <TurnedCard
              play={play}
              fate={if is_declared { contest.fate(side, play) } else { none }}
            />
          } else {
            <CardBack side={side}/>
          }
          <span class="when">"Week {play.week}"</span>
        </li>
      }
    </ul>
  </div>
}

view TurnedCard(play: Play, fate: Fate?) {
  live is_wasted = fate is some(:overkill | :lost_cause)

  <span class="turned" class.wasted={@is_wasted} class.hushed={play.is_hushed()}>
    <CardFace card={play.card} force={play.force}/>
    match play.reception(state.briefing.soft_spots) {
      :stale => <span class="note">"stale"</span>
      :loved => <span class="note loved">"♥ loved"</span>
      :plain => {}
    }
    if play.favor is some(favor) {
      <span class="ribbon">
        <FavorBadge favor={favor}/>
        if play.is_hushed() { "Hushed up" } else { {favor.title} }
      </span>
    }
    if @is_wasted {
      <span class="stamp">
        <b>"Wasted"</b>
        <small>
          if fate == Fate.overkill { "not needed" } else { "lost cause" }
        </small>
      </span>
    }
  </span>
}

// The result in a sentence, which explains the tiebreak if there was one.
pub fn declaration(contest: Contest) -> Text {
  verdict = contest.verdict()
  (high, low) = (contest.total(verdict.winner), contest.total(verdict.winner.other()))
  takes = if verdict.winner == :you { "You take" } else { "The mayor holds" }
  place = contest.district.title
  match verdict.reason {
    :more_force => "{takes} {place}, {high} to {low}."
    :came_first => "A tie at {high}! {takes} {place} by having come first."
    :sitting_mayor if high == 0 => "Nobody came, so {place} stays with the mayor."
    :sitting_mayor => "A tie at {high}! You both came in the same week, so the mayor holds {place}."
  }
}
