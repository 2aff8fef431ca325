// Election night, when the ballot boxes are opened one at a time.
import ../rules/contest { Contest, seats }
import ../rules/deck { drawer }
import ../rules/force { Play }
import ../rules/island { District, majority }
import ../rules/outlook { Outlook, seats_leaning }
import ../state
import ./ballot_box { BallotBox, declaration }
import ./cards { CardBack }
import ./council { Council, ResultMap }
import ./mayors { hush_warning }
import ./private_poll { PrivatePollSlip }

const pause = 750ms
const dramatic_pause = 2500ms

pub view NightScreen() {
  // How many of the open box's cards are face up. It's none once the district has been declared.
  var turned: Int? = none

  live opened = state.game.opened()
  live declared = if @turned is none { @opened } else { @opened[..max(@opened.size - 1, 0)] }
  live next_district = District.all.get(@opened.size)

  action open_box() {
    restart if running

    state.open_box()
    contest = @opened.last() else return
    for count in 0..=contest.in_order().size {
      @turned = count
      await sleep(if stir(contest.in_order(), count) is none { pause } else { dramatic_pause })
    }

    @turned = none
  }

  fn go_on() {
    if @turned is not none {
      open_box.stop()
      @turned = none
    } else if @next_district is not none {
      open_box()
    } else {
      state.finish()
    }
  }

  <main class="night">
    <section class="stage">
      if @opened.last() is some(contest) {
        plays = contest.in_order()
        <BallotBox
          key={contest.district}
          contest={contest}
          face_up={plays[..min(@turned else plays.size, plays.size)]}
          is_declared={@turned is none}
        />
      } else {
        <ExitPoll/>
      }
      <footer>
        <p role="status">
          if @turned is some(count) {
            {stir(@opened.last()?.in_order() else [], count) else ""}
          } else {
            {announcement(@declared)}
          }
        </p>
        <button class="big" autofocus on.click={go_on()}>
          if @turned is not none {
            "Turn them all over"
          } else if @next_district is some(district) {
            "Count {district.title}"
          } else {
            "Read the morning paper"
          }
        </button>
      </footer>
    </section>
    <aside aria-label="Results so far">
      <Council declared={@declared}/>
      <ResultMap declared={@declared}/>
      <button class="link" on.click={state.finish()}>"Skip to the result"</button>
    </aside>
  </main>
}

// What's said just before a hushed card is turned over, and just after.
fn stir(plays: [Play], face_up: Int) -> Text? {
  if plays.get(face_up - 1) is some(play) and play.is_hushed() {
    whose = if drawer(play.card.number) == :you { "Your" } else { "The mayor's" }
    return "Hushed up! {whose} week {play.week} {play.card.stunt.noun} comes out, and counts for {play.force}."
  }

  if plays.get(face_up) is some(next) and next.is_hushed() {
    return "Wait. The newspaper never saw this next card…"
  }

  none
}

fn announcement(declared: [Contest]) -> Text {
  latest = declared.last() else return "The smallest district is counted first."
  winner = latest.winner()
  won = seats(declared, winner)
  is_clincher = won >= majority and won - latest.district.seats < majority
  if not is_clincher { return declaration(latest) }
  "{declaration(latest)} That's a majority for {if winner == :you { "you" } else { "the mayor" }}!"
}

fn seat_calls(outlooks: [Outlook]) -> Text {
  "you {seats_leaning(outlooks, :ahead).with_noun("seat", "seats")}"
    + " and the mayor {seats_leaning(outlooks, :behind)},"
    + " with {seats_leaning(outlooks, :unsure)} too close to call"
}

view ExitPoll() {
  live in_public = seat_calls(state.outlooks.map(outlook => outlook.in_public()))
  live in_full = seat_calls(state.outlooks)

  <div class="exit-poll">
    <div class="fan" aria-hidden="true">
      for i in 0..6 {
        <span style.--turn="{i * 14 - 35}deg">
          <CardBack side={if i < 3 { :you } else { :rival }}/>
        </span>
      }
    </div>
    <h2>"The polls have closed"</h2>
    <p>"The exit poll gives {@in_public}."</p>
    if state.briefing.spent_in(:hush_up) is not none {
      // The card is in one district, so the seats are the same only if every call is.
      if @in_full == @in_public {
        <p>"Your hushed card changes no call."</p>
      } else {
        <p>"Counting your hushed card gives {@in_full}."</p>
      }
    }
    if hush_warning(state.game.mayor) is some(warning) { <p class="warning">{warning}</p> }
    <PrivatePollSlip/>
  </div>
}
