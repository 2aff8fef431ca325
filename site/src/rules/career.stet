// All that's kept between visits: the latest game, and how earlier ones ended.
import json { Json }
import ./favor { CardFavor }
import ./force { Move }
import ./game { Deal, Game, Stage }
import ./rival { Mayor }
import ./sides { Side }

pub data Outcome { deal: Deal, mayor: Mayor, winner: Side }

pub type Career { pub readonly game: Game? = none, pub readonly outcomes: List<Outcome> = [] }
  // A finished game is always on the record.
  claim if @game is some(game) and game.stage() == :morning_after {
    any outcome in @outcomes { outcome.deal == game.deal and outcome.mayor == game.mayor }
  }

  // A result goes on the record when its night ends, in whatever way, and nothing else changes it.
  claim every method {
    was_night = old @game?.stage() == Stage.election_night
    has_ended = was_night and @game?.stage() != Stage.election_night
    if has_ended {
      is_recorded(old @game, old @outcomes, @outcomes)
    } else {
      @outcomes == old @outcomes
    }
  }

  // Nobody can pad their record by winning the same election again.
  claim every method {
    if old @outcomes.all_distinct(it => (it.deal, it.mayor)) {
      @outcomes.all_distinct(it => (it.deal, it.mayor))
    }
  }

pub Career is Json

// Only the first result of a deal counts, since by the second you have seen the mayor's cards.
spec fn is_recorded(ended: Game?, before: [Outcome], after: [Outcome]) -> Bool {
  game = ended else return false
  winner = game.elected() else return false
  is_first = every it in before { it.deal != game.deal or it.mayor != game.mayor }
  outcome = Outcome { deal: game.deal, mayor: game.mayor, winner }
  after == (if is_first { before + [outcome] } else { before })
}

pub fn Career.new() -> Career { Career {} }

// The part of a save that stays good if the rules or the shuffle change.
data Record { outcomes: List<Outcome> }
Record is Json

// Reads a save, or else just its record. This is none if there's nothing to be kept.
pub fn Career.load(text: Str) -> Career? {
  if json.try_decode<Career>(text) is some(career) { return career }
  record = try json.try_decode<Record>(text)
  if record.outcomes.is_empty() { none } else { Career { outcomes: record.outcomes } }
}

// Play never leaves a record without a game.
pub fn Career.has_lost_its_game(self) -> Bool { @game is none and not @outcomes.is_empty() }

// What would become of the game's result, if the player left it for a new one. There's a result
// pending only on election night.
pub type PendingResult = nothing | will_count | already_counted

pub fn Career.pending_result(self) -> PendingResult {
  claim (result == :nothing) == (@game?.stage() != Stage.election_night)
  claim if result == :already_counted {
    any outcome in @outcomes {
      outcome.deal == @game?.deal and outcome.mayor == @game?.mayor
    }
  }

  game = @game else return :nothing
  if game.stage() != :election_night { return :nothing }
  if is_on_record(game, @outcomes) { :already_counted } else { :will_count }
}

fn is_on_record(game: Game, outcomes: [Outcome]) -> Bool {
  outcomes.any(it => it.deal == game.deal and it.mayor == game.mayor)
}

// Another tab may have moved the game on. So this, like each method that changes a career, is told
// what the player has `seen`, and returns false if that isn't what's here. The record is part of
// that, since it's all that tells a game from its replay.
pub fn Career.begin(edit self, deal: Deal, mayor: Mayor, seen: Career) -> Bool {
  claim never panics
  claim result == (seen == old self)
  claim if result { @game == Game(deal, mayor) } else { identical(self, old self) }

  // The record gains a result if one was said to count, and otherwise stays as the player saw it.
  claim if result and seen.pending_result() == :will_count {
    @outcomes.size == seen.outcomes.size + 1
  }

  claim if result and seen.pending_result() != :will_count { @outcomes == seen.outcomes }

  if seen != self { return false }

  // Once the votes are in, the result stands, whether or not you stay to hear it.
  if @game?.stage() == Stage.election_night { @end_night() }
  @game = Game(deal, mayor)
  true
}

// What the player can do in a game, short of finishing it.
pub type Step =
  | lay(Move)
  | take_back(card_number: Int)
  | put_favor(favor: CardFavor, card_number: Int)
  | take_off_favor
  | take_private_poll
  | start_week_over
  | end_week
  | open_box

spec fn Step.is_allowed(self, game: Game) -> Bool {
  match self {
    :lay(move) => game.may_lay(move)
    :take_back(number) => any move in game.plan { move.card.number == number }
    :put_favor(favor, number) => game.may_put_favor(favor, number)
    :take_off_favor => any move in game.plan { move.favor is not none }
    :take_private_poll => game.may_take_private_poll()
    :start_week_over => game.stage() == :campaigning
    :end_week => game.plan.size == 3
    :open_box => game.stage() == :election_night and game.boxes_opened < 7
  }
}

// Whether the step has done what was asked, and nothing more, to your cards, your favors and the
// count.
spec fn Step.is_done(self, before: Game, after: Game) -> Bool {
  plan = match self {
    :lay(move) => before.plan + [move]
    :take_back(number) => before.plan.filter(move => move.card.number != number)
    :put_favor(favor, number) => before.plan.map(move => Move {
      ..move,
      favor: if move.card.number == number { favor } else { none },
    })
    :take_off_favor => before.plan.map(move => Move { ..move, favor: none })
    :take_private_poll => before.plan
    :start_week_over | :end_week | :open_box => []
  }

  played = if self is :end_week { before.plan } else { [] }
  polled_in: Int? = if self is :take_private_poll {
    before.briefing().week()
  } else {
    before.briefing().private_poll?.week
  }

  (after.deal, after.mayor) == (before.deal, before.mayor)
    and after.plan == plan
    and after.briefing().moves == before.briefing().moves + played
    and after.briefing().private_poll?.week == polled_in
    and after.boxes_opened == before.boxes_opened + Int(self is :open_box)
}

// Returns false if the step is refused.
pub fn Career.play(edit self, step: Step, seen: Career) -> Bool {
  claim never panics
  claim result == (seen == old self and old @game is some(game) and step.is_allowed(game))
  claim if result {
    old @game is some(before) and @game is some(after) and step.is_done(before, after)
  }

  claim if not result { identical(self, old self) }

  // Trying a plan touches nothing else, so one that's been cleared leaves no trace: not in an
  // earlier week, the deck, the polls or anything that the mayor goes by.
  claim if result and step is not (:take_private_poll | :end_week | :open_box) {
    old @game is some(before) and @game is some(after) and after.is_same_but_for_plan(before)
  }

  if seen != self { return false }
  edit game = @game else return false
  match step {
    :lay(move) => game.lay(move)
    :take_back(card_number) => game.take_back(card_number)
    :put_favor(favor, card_number) => game.put_favor(favor, card_number)
    :take_off_favor => game.take_off_favor()
    :take_private_poll => game.take_private_poll()
    :start_week_over => game.start_week_over()
    :end_week => game.end_week()
    :open_box => game.open_box()
  }
}

// Ends election night. Returns false if it's refused.
pub fn Career.finish(edit self, seen: Career) -> Bool {
  claim never panics
  claim result == (seen == old self and seen.game?.stage() == Stage.election_night)
  claim if result { @game?.stage() == Stage.morning_after } else { identical(self, old self) }
  claim @game?.deal == old @game?.deal and @game?.mayor == old @game?.mayor
  claim @game?.briefing() == old @game?.briefing()
  claim if result { @game?.winner() == old @game?.elected() }

  if seen != self or @game?.stage() != Stage.election_night { return false }
  @end_night()
  true
}

// Opens any boxes that are left, and records the result, unless the game is a replay.
fn Career.end_night(edit self) {
  require @game?.stage() == Stage.election_night

  edit game = @game else panic("a night has a game")
  if not game.finish() { panic("a night can always be finished") }
  winner = game.winner() else panic("every district has been counted")
  if not is_on_record(game, @outcomes) {
    @outcomes.push(Outcome { deal: game.deal, mayor: game.mayor, winner })
  }
}

pub fn Career.wins(self, mayor: Mayor, side: Side) -> Int {
  claim result == @outcomes.filter(it => it.mayor == mayor).map(it => it.winner).count_of(side)

  @outcomes.count(outcome => outcome.mayor == mayor and outcome.winner == side)
}
