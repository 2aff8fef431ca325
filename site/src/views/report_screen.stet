// The morning paper, which has the result and the story of how it came about.
import widgets/toasts
import ../links
import ../navigation
import ../rules/contest { Contest, seats }
import ../rules/sides { Side }
import ../state
import ./council { Council, ResultMap }
import ./favor_badge { mention }
import ./mayors { Portrait }
import ./private_poll { PrivatePollSlip }
import ./race_charts { RaceCharts }
import ./results_table { ResultsTable }

pub view ReportScreen() {
  live count = state.game.opened()
  live has_won = state.game.winner() == Side.you
  live mayor = state.game.mayor

  <main class="report">
    <p class="paper-name">
      "The Daily Dither " <small>"Election special, deal {state.game.deal}"</small>
    </p>
    <h2 class="headline" class.victory={@has_won} tabindex="-1" autofocus>
      {headline(seats(@count, :you), mayors.full_name(@mayor))}
    </h2>
    <div class="front-page">
      <Council declared={@count}/>
      <div class="story">
        <figure class="quote">
          <Portrait mayor={@mayor}/>
          <blockquote>"“{mayors.last_word(@mayor, @has_won)}”"</blockquote>
        </figure>
        <p id="waste">{waste(@count)}</p>
        <p id="hindsight"><b>"In hindsight. "</b> {hindsight(@has_won)}</p>
      </div>
      <ResultMap declared={@count}/>
    </div>
    <div class="again">
      <button class="big" on.click={await navigation.start(@mayor)}>"Run again"</button>
      <button on.click={navigation.replay()}>"Replay this deal"</button>
      <button on.click={navigation.leave()}>"Choose another mayor"</button>
      <button on.click={await copy_link()}>"Challenge a friend"</button>
    </div>
    <h3>"Every card " <small>"Those that were wasted are struck out"</small></h3>
    <ResultsTable count={@count}/>
    <h3>"What the polls missed " <small>"Each race as it really went"</small></h3>
    <RaceCharts count={@count} polls={state.briefing.polls}/>
    <PrivatePollSlip/>
  </main>
}

fn copy_link() {
  link = links.link_to(state.game)
  if await Clipboard.write(link) {
    toasts.show("Copied a link to this deal.", kind: :success)
  } else {
    toasts.show("Send them this link: {link}", duration: 0s)
  }
}

table headline(your_seats: Int, mayor: Str) -> Text {
  0..=9   | _ => "{mayor} buries the challenger"
  10..=15 | _ => "Four more years for {mayor}"
  16..=17 | _ => "{mayor} clings on by a whisker"
  18..=19 | _ => "You are mayor, by a whisker!"
  20..=25 | _ => "You topple {mayor}!"
  else        => "You win by a landslide!"
}

fn waste(count: [Contest]) -> Text {
  yours = count.flat_map(contest => contest.wasted(:you))
  theirs = count.flat_map(contest => contest.wasted(:rival))
  babies = match (yours + theirs).count(play => play.card.stunt == :baby) {
    0 => "no baby was"
    1 => "one baby was"
    several => "{several} babies were"
  }

  "You wasted {yours.size.with_noun("card", "cards")}, and the mayor wasted {theirs.size}. "
    + "Between you, {babies} kissed in vain."
}

fn hindsight(has_won: Bool) -> Text {
  (whose, who) = if has_won { ("the mayor's", "the mayor") } else { ("your", "you") }
  miss = state.game.near_miss() else return "No one card, played elsewhere, would have saved {who}."
  card = miss.move.card.stunt.noun
  favor = if miss.move.favor is none { "" } else { "{mention(miss.move.favor)}," }
  "Had {whose} week {miss.week()} {card}{favor} gone to {miss.better.title} instead of "
    + "{miss.move.district.title}, and all else stayed put, {who} would have won {miss.seats} seats."
}
