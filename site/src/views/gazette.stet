// The island's newspaper, which prints each week's poll.
import fields
import extra/data_table
import ../rules/briefing { campaign_weeks }
import ../rules/island { District, majority }
import ../rules/news { Trend }
import ../rules/outlook { Lean, seats_leaning }
import ../rules/poll { Poll, margin_of_error }
import ../state
import ./mayors { Portrait }

pub view Gazette() {
  live polls = state.briefing.polls

  <aside class="gazette" id="gazette" aria-label="The newspaper">
    <p class="paper-name">"The Daily Dither"</p>
    if @polls.is_empty() {
      <FirstEdition/>
    } else {
      <Story polls={@polls}/>
      <PollTable polls={@polls}/>
      if mayors.hush_warning(state.game.mayor) is some(warning) {
        <p class="footnote">{warning}</p>
      }
      <Forecast/>
    }
  </aside>
}

// On a narrow screen the newspaper is below the hand, so a corner of it is left out on the map.
pub view GazetteHint() {
  <button class="plain hint" on.click={Window.scroll_to("gazette")}>
    <b>"The Daily Dither "</b>
    if state.briefing.polls.is_empty() { "Read it below ↓" } else { "New poll below ↓" }
  </button>
}

view FirstEdition() {
  <div class="photo"><Portrait mayor={state.game.mayor}/></div>
  <h2>"Newcomer takes on {mayors.full_name(state.game.mayor)}"</h2>
  <p>
    "You have {campaign_weeks} weeks to win {majority} seats. The number on a district is its seats, and the larger total there takes them all. A tie goes to whoever came first, or else to the mayor."
  </p>
  <h3>"Advice from our old hand"</h3>
  <ul class="advice">
    <li><b>"Follow the hearts. "</b> "A district gives 4 more for the stunt that it loves."</li>
    <li>
      <b>"Don't repeat yourself. "</b> "A stunt goes stale where you've done it, and next door."
    </li>
    <li><b>"Mind the babies. "</b> "You'll draw only three, and the deck is never reshuffled."</li>
    <li>
      <b>"Keep a secret. "</b>
      "The mayor can't see your cards, but reads our polls. The first is out next week."
    </li>
    <li><b>"Call in a favor. "</b> "You're owed three, beside your hand."</li>
  </ul>
}

view Story(polls: List<Poll>) {
  if news.surge(polls, :rival) is some(surge) {
    <h2>{headline(polls.size, surge.district.title)}</h2>
  } else {
    <h2>"Has anyone seen the mayor?"</h2>
  }
  <p class="story">
    if news.surge(polls, :you) is some(surge) {
      "The challenger is said to be busy in {surge.district.title}, and the mayor reads this paper too."
    } else {
      "The challenger's movements are a mystery."
    }
  </p>
}

table headline(edition: Int, place: Str) -> Text {
  1 | _ => "Mayor sighted in {place}"
  2 | _ => "Bunting shortage hits {place}"
  3 | _ => "Mayor “has always loved” {place}"
  else  => "Mayor in late dash for {place}"
}

data PollRow { district: Text, you: Int, mayor: Int, change: Int }
PollRow is fields.Fields

fn poll_row(polls: [Poll], district: District) -> PollRow {
  mayor = news.trend(polls, :rival, district)
  you = news.trend(polls, :you, district)
  PollRow { district: district.title, you: you.now, mayor: mayor.now, change: mayor.change() }
}

view PollTable(polls: List<Poll>) {
  live rows = District.all.reversed().map(district => poll_row(polls, district))
  live columns = [
    data_table.column("district", "District", sortable: false),
    data_table.column("you", "You", sortable: false, numeric: true),
    data_table.column("mayor", "Mayor", sortable: false, numeric: true),
    data_table.column("change", "Mayor's change", sortable: false, numeric: true),
  ]
  live table = data_table.table(@rows, row => row.district, @columns)

  <h3>"The poll " <small>"Any figure may be off by {margin_of_error}"</small></h3>
  <data_table.Table table={@table} label="The latest poll" cards={false} class="poll">
    view cell(row, field) {
      match field {
        "change" if row.change > margin_of_error => <b class="rise">"+{row.change}"</b>
        "change" => <span class="wobble">
          if row.change > 0 { "+{row.change}" } else { "{row.change}" }
        </span>
        else => "{@table.cell_text(row, field)}"
      }
    }
  </data_table.Table>
}

table lean_label(lean: Lean) -> Str {
  :ahead  => "Yours"
  :unsure => "Too close"
  :behind => "Mayor's"
}

view Forecast() {
  <h3>"Seats " <small>"Before the mayor's next cards"</small></h3>
  <div class="forecast" aria-hidden="true">
    for lean in Lean.all {
      <i class="lean-{lean.name}" style.flex-grow="{seats_leaning(state.outlooks, lean)}"></i>
    }
  </div>
  <ul class="forecast-key">
    for lean in Lean.all {
      <li class="lean-{lean.name}">
        "{lean_label(lean)} " <b>{seats_leaning(state.outlooks, lean)}</b>
      </li>
    }
  </ul>
  if state.briefing.fresh_private_poll() is not none {
    <p class="footnote">"These seats go by your private poll."</p>
  }
}
