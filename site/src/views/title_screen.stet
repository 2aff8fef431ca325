// The first screen, where you choose whom to run against.
import ../links
import ../navigation
import ../rules/deck { Card }
import ../rules/rival { Mayor }
import ../state
import ./cards { CardFace }
import ./mayors { Portrait }

const shown_cards = [
  Card { number: 0, stunt: :handshake },
  Card { number: 2, stunt: :pie },
  Card { number: 4, stunt: :baby },
]

pub view TitleScreen(on.ask_for_rules) {
  // A new player is offered the easiest mayor.
  var rival = links.mayor else state.career.game?.mayor else Mayor.plumb

  <main class="title-screen">
    <header>
      <div>
        <h1>"Running Out " <span>"of Babies"</span></h1>
        <p>
          "Five weeks, seven districts and one deck of stunts. Play your cards face down, "
          "trust the polls as little as you dare, and become mayor of St. Dither."
        </p>
      </div>
      <div class="fan" aria-hidden="true">
        for card in shown_cards { <span><CardFace card={card}/></span> }
      </div>
    </header>
    <form on.submit={await navigation.start(@rival)}>
      if state.is_save_refused {
        <p class="invitation" role="alert">
          "Your saved game couldn't be read, so the game and your record start afresh."
        </p>
      } else if state.career.has_lost_its_game() {
        <p class="invitation" role="alert">
          "Your saved game couldn't be read, but your record has been kept."
        </p>
      }
      if links.deal is some(deal) {
        <p class="invitation">
          "You've been challenged to deal {deal}. You'll draw the same cards that your friend did."
        </p>
      }
      <fieldset>
        <legend>"Which mayor will you run against?"</legend>
        for mayor in Mayor.all {
          <Choice mayor={mayor} is_chosen={mayor == @rival} on.choose={@rival = mayor}/>
        }
      </fieldset>
      <div class="buttons">
        if navigation.can_resume {
          <button type="button" class="big" on.click={navigation.resume()}>
            "Carry on against {mayors.full_name(state.game.mayor)}"
          </button>
          <button>"Start a new campaign"</button>
        } else {
          <button class="big">"Start the campaign"</button>
        }
        <button type="button" on.click={on.ask_for_rules()}>"How to play"</button>
      </div>
    </form>
  </main>
}

fn record(mayor: Mayor) -> Text {
  (won, lost) = (state.career.wins(mayor, :you), state.career.wins(mayor, :rival))
  if won + lost == 0 { "" } else { " · You've won {won} of {won + lost}" }
}

view Choice(mayor: Mayor, is_chosen: Bool, on.choose) {
  <label class="choice">
    <input
      type="radio"
      name="mayor"
      id="mayor-{mayor.name}"
      checked={is_chosen}
      on.change={on.choose()}
    />
    <span class="picture"><Portrait mayor={mayor}/></span>
    <span class="about">
      <b>{mayors.full_name(mayor)}</b>
      <span class="level">{mayors.difficulty(mayor)} <small>{record(mayor)}</small></span>
      <span>{mayors.reputation(mayor)}</span>
      <span class="owed">{mayors.favors_owed(mayor)}</span>
    </span>
  </label>
}
