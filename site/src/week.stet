// Laying out this week's cards and favors, and the card that's been picked up to play.
import ./questions
import ./rules/deck { Card }
import ./rules/favor { CardFavor, Favor }
import ./rules/force { Move, cards_per_week }
import ./rules/island { District }
import ./state

const no_room = "Three stunts fill a week. Take one back to make room."

pub live is_full = state.game.plan.size == cards_per_week

pub var held: Card? = none

// The district that the held card is being dragged over.
pub var aimed_at: District? = none

// What to tell someone whose last press did nothing, or started the week over.
pub var nudge: Text? = none

// Picks a card up, puts it down again, or takes it back if it's been laid.
pub fn press_card(card: Card) {
  if state.game.move_of(card) is not none { return take_back(card) }
  if @held == card { put_down() } else { pick_up(card) }
}

pub fn pick_up(card: Card) {
  @held = if @is_full { none } else { card }
  @nudge = if @is_full { no_room } else { none }
}

pub fn put_down() {
  @held = none
  @aimed_at = none
  @nudge = none
}

pub fn aim_at(district: District?) { @aimed_at = district }

pub fn take_back(card: Card) { state.play(:take_back(card.number)) }

pub fn lay_in(district: District) {
  card = @held else {
    @nudge = if @is_full { no_room } else { "Pick a card from your hand first." }
    return
  }

  state.play(:lay(Move { card, district }))
}

// Why a favor can't be used now. This is none if it can.
pub fn why_not(favor: Favor) -> Text? {
  match state.briefing.obstacle(favor, state.game.plan) {
    some(:spent(week)) => "You used the {favor.noun} in week {week}."
    some(:one_a_week(other)) => "One favor a week, and this week's is the {other.noun}."
    some(:too_early) => "There's nothing to poll until week 2."
    none if favor != :private_poll and state.game.plan.is_empty() =>
      "Lay a card for it to go on first."
    none => none
  }
}

// Puts a favor on a card that's been laid, or takes it off if it's there already.
pub fn press_favor(favor: CardFavor, move: Move) {
  state.play(
    if move.favor == favor { :take_off_favor } else { :put_favor(favor, move.card.number) }
  )
}

// Puts a favor on the last card that was laid, then on each one before it, and then takes it off.
pub fn pass_favor_along(favor: CardFavor) {
  @nudge = why_not(favor)
  if @nudge is not none { return }
  place = state.game.plan.find_where(move => move.favor == favor) else state.game.plan.size
  state.play(
    if place == 0 {
      :take_off_favor
    } else {
      :put_favor(favor, state.game.plan[place - 1].card.number)
    }
  )
}

pub action take_private_poll() {
  skip if running

  @nudge = why_not(:private_poll)
  if @nudge is not none { return }
  seen = await questions.ask_to_take_private_poll() else return
  state.play_as_seen(:take_private_poll, seen)
}

// The step is played even with nothing to undo here, so that a tab that's behind finds out.
pub fn start_over() {
  has_begun = not state.game.plan.is_empty() or @held is not none
  if state.play(:start_week_over) {
    @nudge = fresh_start(has_begun, state.briefing.fresh_private_poll() is not none)
  }
}

table fresh_start(has_begun: Bool, has_polled: Bool) -> Str {
  true  | false => "You've started the week over."
  true  | true  => "Week started over. The private poll stays spent."
  false | false => "There's nothing to undo this week."
  false | true  => "Nothing to undo. The private poll stays spent."
}
