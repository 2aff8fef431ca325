// The game that's being played, and the card that's been picked up.
import router
import ./rules/deck { Card }
import ./rules/force { Move, cards_per_week }
import ./rules/game { Deal, Game, last_deal }
import ./rules/island { District }
import ./rules/outlook
import ./rules/rival { Mayor }

const no_room = "Three stunts fill a week. Take one back to make room."

pub var is_playing = false
pub var game = Game(1, :plumb)
pub live briefing = @game.briefing()
pub live outlooks = outlook.outlooks(@briefing, @game.plan)
pub live is_week_full = @game.plan.size == cards_per_week

pub var held: Card? = none

// What to tell someone whose last press did nothing.
pub var nudge: Text? = none

fn linked_deal() -> Deal? { Deal.of(try router.query("deal")?.to_int()) }

pub fn start(mayor: Mayor) {
  @game = Game(linked_deal() else (1 + Random.below(last_deal)), mayor)
  @is_playing = true
}

pub fn replay() { @game = Game(@game.deal, @game.mayor) }

pub fn leave() { @is_playing = false }

pub fn destination(card: Card) -> District? {
  @game.plan.first_where(move => move.card == card)?.district
}

// Picks a card up, puts it down again, or takes it back if it's been laid.
pub fn press_card(card: Card) {
  @nudge = none
  if destination(card) is not none { return take_back(card) }
  if @is_week_full {
    @nudge = no_room
    return
  }

  @held = if @held == card { none } else { card }
}

pub fn take_back(card: Card) {
  @nudge = none
  @game.take_back(card.number)
}

pub fn lay_in(district: District) {
  card = @held else {
    @nudge = if @is_week_full { no_room } else { "Pick a card from your hand first." }
    return
  }

  _ = @game.lay(Move { card, district })
  @held = none
}

pub fn end_week() {
  @nudge = none
  _ = @game.end_week()
}

pub fn open_box() { @game.open_box() }

pub fn finish() { _ = @game.finish() }
