// Going from the title screen into a game, and back.
import ./links
import ./questions
import ./rules/career { Career }
import ./rules/game { Deal, last_deal }
import ./rules/rival { Mayor }
import ./state
import ./week

var wants_title = false
pub live is_playing = state.career.game is not none and not @wants_title and links.deal is none
pub live can_resume = state.career.game is not none and state.game.stage() != :morning_after

// Asks first, if a campaign is under way.
pub fn start(mayor: Mayor) {
  seen = if @can_resume { await questions.ask_to_give_up() else return } else { state.career }
  begin(links.deal else (1 + Random.below(last_deal)), mayor, seen)
}

pub fn replay() { begin(state.game.deal, state.game.mayor, state.career) }

fn begin(deal: Deal, mayor: Mayor, take seen: Career) {
  if state.begin_as_seen(deal, mayor, seen) { resume() }
}

pub fn resume() {
  @wants_title = false
  links.forget_deal()
}

pub fn leave() {
  week.put_down()
  @wants_title = true
}
