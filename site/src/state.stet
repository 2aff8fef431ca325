// The game that's being played, which is saved at every change, and the card that's been picked up.
import router
import storage
import widgets/dialog
import widgets/toasts
import ./rules/career { Career, PendingResult, Step }
import ./rules/deck { Card }
import ./rules/favor { CardFavor, Favor }
import ./rules/force { Move, cards_per_week }
import ./rules/game { Deal, Game, last_deal }
import ./rules/island { District }
import ./rules/outlook
import ./rules/rival { Mayor }

const no_room = "Three stunts fill a week. Take one back to make room."
const out_of_date = "That didn't go through. The game may have changed in another tab."

live saved = storage.slot("career", Career(), from_text: Career.load, on.outside_change: put_down())
pub live career = @saved.value
pub live is_save_refused = @saved.is_unreadable

// Until there's a game, only the title screen is drawn, and it takes nothing from this stand-in.
pub live game = @career.game else Game(1, :plumb)
pub live briefing = @game.briefing()
pub live outlooks = outlook.outlooks(@briefing, @game.plan)
pub live is_week_full = @game.plan.size == cards_per_week

var wants_title = false
pub live is_playing = @career.game is not none and not @wants_title and @linked_deal is none
pub live can_resume = @career.game is not none and @game.stage() != :morning_after

pub var held: Card? = none

// The district that the held card is being dragged over.
pub var aimed_at: District? = none

// What to tell someone whose last press did nothing, or started the week over.
pub var nudge: Text? = none

// A link can name a deal and a mayor, so that a friend can try the same election.
pub live linked_deal: Deal? = Deal.of(router.query("deal")?.to_int() else 0)
pub live linked_mayor = Mayor.from_name(router.query("mayor") else "")

// Asks first, if a campaign is under way.
pub fn start(mayor: Mayor) {
  // The answer is about this game, and not one that another tab moves on to meanwhile.
  seen = copy @career
  if @can_resume {
    is_sure = await dialog.confirm(
      "Give up the campaign that you've started?",
      detail: wording(seen.pending_result()),
      accept: "Give it up",
      decline: "Keep it",
      is_destructive: true,
    )
    if not is_sure { return }
  }

  begin(@linked_deal else (1 + Random.below(last_deal)), mayor, seen)
}

table wording(pending: PendingResult) -> Str {
  :nothing         => ""
  :will_count      => "The votes are in, so its result will still count."
  :already_counted => "This deal has already counted against this mayor, so your record won't change."
}

pub fn replay() { begin(@game.deal, @game.mayor, @career) }

fn begin(deal: Deal, mayor: Mayor, take seen: Career) {
  if change(it => it.begin(deal, mayor, seen)) { resume() }
}

// The link has done its job by now, and a reload should come back to the game.
pub fn resume() {
  @wants_title = false
  if @linked_deal is not none { router.replace("/") }
}

pub fn leave() {
  put_down()
  @wants_title = true
}

// Every change to the save is made here. `attempt` gets the newest save, and refuses if that isn't
// what the player has seen. The page offers only what the rules allow, so a refusal means that
// another tab has moved on. This one has caught up by then, and so may be on any screen.
fn change(attempt: pure fn(edit Career) -> Bool) -> ignorable Bool {
  put_down()
  is_changed = @saved.change(attempt)
  if not is_changed { toasts.show(out_of_date, kind: :warning) }
  is_changed
}

fn play(step: Step) -> ignorable Bool { play_as_seen(step, @career) }

fn play_as_seen(step: Step, take seen: Career) -> ignorable Bool {
  change(it => it.play(step, seen))
}

pub fn destination(card: Card) -> District? {
  @game.plan.first_where(move => move.card == card)?.district
}

// Picks a card up, puts it down again, or takes it back if it's been laid.
pub fn press_card(card: Card) {
  if destination(card) is not none { return take_back(card) }
  if @held == card { put_down() } else { pick_up(card) }
}

pub fn pick_up(card: Card) {
  @held = if @is_week_full { none } else { card }
  @nudge = if @is_week_full { no_room } else { none }
}

pub fn put_down() {
  @held = none
  @aimed_at = none
  @nudge = none
}

pub fn aim_at(district: District?) { @aimed_at = district }

pub fn take_back(card: Card) { play(:take_back(card.number)) }

pub fn lay_in(district: District) {
  card = @held else {
    @nudge = if @is_week_full { no_room } else { "Pick a card from your hand first." }
    return
  }

  play(:lay(Move { card, district }))
}

// Why a favor can't be used now. This is none if it can.
pub fn why_not(favor: Favor) -> Text? {
  match @briefing.obstacle(favor, @game.plan) {
    some(:spent(week)) => "You used the {favor.noun} in week {week}."
    some(:one_a_week(other)) => "One favor a week, and this week's is the {other.noun}."
    some(:too_early) => "There's nothing to poll until week 2."
    none if favor != :private_poll and @game.plan.is_empty() => "Lay a card for it to go on first."
    none => none
  }
}

// Puts a favor on a card that's been laid, or takes it off if it's there already.
pub fn press_favor(favor: CardFavor, move: Move) {
  play(if move.favor == favor { :take_off_favor } else { :put_favor(favor, move.card.number) })
}

// Puts a favor on the last card that was laid, then on each one before it, and then takes it off.
pub fn pass_favor_along(favor: CardFavor) {
  @nudge = why_not(favor)
  if @nudge is not none { return }
  place = @game.plan.find_where(move => move.favor == favor) else @game.plan.size
  play(
    if place == 0 { :take_off_favor } else { :put_favor(favor, @game.plan[place - 1].card.number) }
  )
}

pub action take_private_poll() {
  skip if running

  @nudge = why_not(:private_poll)
  if @nudge is not none { return }

  // The answer is about this game, and not one that another tab moves on to meanwhile.
  seen = copy @career
  is_sure = await dialog.confirm(
    "Take your private poll now?",
    detail: "You'll see the mayor's exact totals at the end of week {@briefing.polls.size}. Once seen it's spent, and it's your only favor this week.",
    accept: "Take it",
    decline: "Not yet",
  )
  if is_sure { play_as_seen(:take_private_poll, seen) }
}

// The step is played even with nothing to undo here, so that a tab that's behind finds out.
pub fn start_week_over() {
  has_begun = not @game.plan.is_empty() or @held is not none
  if play(:start_week_over) {
    @nudge = fresh_start(has_begun, @briefing.fresh_private_poll() is not none)
  }
}

table fresh_start(has_begun: Bool, has_polled: Bool) -> Str {
  true  | false => "You've started the week over."
  true  | true  => "Week started over. The private poll stays spent."
  false | false => "There's nothing to undo this week."
  false | true  => "Nothing to undo. The private poll stays spent."
}

pub fn end_week() { play(:end_week) }

pub fn open_box() { play(:open_box) }

pub fn finish() {
  seen = copy @career
  change(it => it.finish(seen))
}
