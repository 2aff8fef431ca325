// One game as the player goes through it: laying out each week's cards, and then watching the
// count.
import json { Json }
import random
import ./briefing { Briefing }
import ./campaign { Campaign, are_different }
import ./contest { Contest, seats }
import ./deck { Card, Deck }
import ./favor { CardFavor }
import ./force { Move, cards_per_week }
import ./hindsight { NearMiss }
import ./island { district_count, majority }
import ./rival { Mayor }
import ./sides { Both, Side }

// A deal's number settles the shuffle, the soft spots, the polls' errors and the mayor's whims.
pub const last_deal = 99_999
pub type Deal = Int where 1 <= it <= last_deal

pub type Game {
  pub readonly deal: Deal,
  pub readonly mayor: Mayor,
  campaign: Campaign,
  // The cards that you've laid out this week, which you can still take back.
  pub readonly plan: List<Move> = [],
  pub readonly boxes_opened: Int = 0,
  is_finished: Bool = false,
}
  claim @campaign.is_dealt_like(dealt(@deal))
  claim @plan.size <= cards_per_week and are_different(@plan)
  claim every move in @plan { @campaign.briefing(:you).hand.has(move.card) }
  claim @campaign.briefing(:you).allows_favors(@plan)
  claim @mayor.has_favors_of(@campaign.briefing(:rival).moves)
  claim if @campaign.is_over() { @plan.is_empty() } else { @boxes_opened == 0 }
  claim 0 <= @boxes_opened <= district_count
  claim if @is_finished { @boxes_opened == district_count }

pub Game is Json

pub fn Game.new(deal: Deal, mayor: Mayor) -> Game {
  claim result.deal == deal and result.mayor == mayor
  claim result.briefing().week() == 1 and result.plan.is_empty()

  Game { deal, mayor, campaign: dealt(deal) }
}

// Links and saves rely on a deal's number always giving the same cards.
fn dealt(deal: Deal) -> Campaign {
  var rng = random.stream(deal, 0)
  Campaign(edit rng)
}

pub type Stage = campaigning | election_night | morning_after

pub fn Game.stage(self) -> Stage {
  claim (result == :campaigning) == (@campaign.polls.size < 5)
  claim (result == :morning_after) == (@campaign.polls.size == 5 and @is_finished)

  if not @campaign.is_over() { return :campaigning }
  if @is_finished { :morning_after } else { :election_night }
}

pub fn Game.briefing(self) -> Briefing {
  claim identical(result, @campaign.briefing(:you))

  @campaign.briefing(:you)
}

// The move that a card is laid out in this week, if it is.
pub fn Game.move_of(self, card: Card) -> Move? { @plan.first_where(move => move.card == card) }

pub spec fn Game.may_lay(self, move: Move) -> Bool {
  is_free = every laid in @plan { laid.card != move.card }
  @stage() == :campaigning
    and @plan.size < 3
    and @briefing().hand.has(move.card)
    and is_free
    and move.favor is none
}

// Returns false if the card isn't yours to play, or if the week is full. It's laid without a
// favor, which can be put on it afterward.
pub fn Game.lay(edit self, move: Move) -> Bool {
  claim result == old @may_lay(move)
  claim identical(self, Game { ..old self, plan: @plan })
  claim @plan == (if result { old @plan + [move] } else { old @plan })

  if @campaign.is_over() or @plan.size == cards_per_week or move.favor is not none { return false }
  plan = @plan + [move]
  if not are_different(plan) or not @briefing().hand.has(move.card) { return false }
  @plan = plan
  true
}

// Returns false if the card isn't laid out.
pub fn Game.take_back(edit self, card_number: Int) -> Bool {
  claim result == any move in old @plan { move.card.number == card_number }
  claim identical(self, Game { ..old self, plan: @plan })

  // The others stay in the order that they were laid in, which settles how stale each one is.
  claim @plan == (old @plan).filter(move => move.card.number != card_number)

  if not @plan.any(move => move.card.number == card_number) { return false }
  @plan = @plan.filter(move => move.card.number != card_number)
  true
}

pub spec fn Game.may_put_favor(self, favor: CardFavor, card_number: Int) -> Bool {
  @briefing().may_use(favor, @plan) and any move in @plan { move.card.number == card_number }
}

// Puts a favor on a card that's laid out, or moves it there from another. Returns false if the card
// isn't laid out, or the favor can't be used now.
pub fn Game.put_favor(edit self, favor: CardFavor, card_number: Int) -> Bool {
  claim result == old @may_put_favor(favor, card_number)
  claim identical(self, Game { ..old self, plan: @plan })

  if @briefing().obstacle(favor, @plan) is not none { return false }
  if not @plan.any(move => move.card.number == card_number) { return false }
  @plan = @plan.map(move => Move {
    ..move,
    favor: if move.card.number == card_number { favor } else { none },
  })

  true
}

// Returns false if none of the cards that are laid out has a favor.
pub fn Game.take_off_favor(edit self) -> Bool {
  claim result == any move in old @plan { move.favor is not none }
  claim identical(self, Game { ..old self, plan: @plan })

  if @plan.all(move => move.favor is none) { return false }
  @plan = @plan.map(move => Move { ..move, favor: none })
  true
}

pub spec fn Game.is_same_but_for_plan(self, other: Game) -> Bool {
  identical(self, Game { ..other, plan: @plan })
}

// Takes back every card that's laid out, and so frees a favor that's on one. A private poll has
// been seen, and stays spent. Returns false once the last week has been played.
pub fn Game.start_week_over(edit self) -> Bool {
  claim result == (old @stage() == :campaigning)
  claim identical(self, Game { ..old self, plan: [] })

  if @campaign.is_over() { return false }
  @plan = []
  true
}

pub spec fn Game.may_take_private_poll(self) -> Bool {
  @stage() == :campaigning and @briefing().may_use(:private_poll, @plan)
}

// Returns false if it can't be used now. Nothing takes it back.
pub fn Game.take_private_poll(edit self) -> Bool {
  claim result == old @may_take_private_poll()
  claim if not result { identical(self, old self) }
  claim identical(self, Game { ..old self, campaign: @campaign })
  claim if result { @briefing().private_poll?.week == old @briefing().week() }

  if @briefing().obstacle(:private_poll, @plan) is not none { return false }
  @campaign.take_private_poll()
}

// The deal's number would give away the whole deck, so the mayor gets only dice that were made from
// it. Nor can the mayor try out deals, to find the one that fits the briefing.
fn rival_plan(mayor: Mayor, briefing: Briefing, dice: random.Rng) -> List<Move> {
  claim never uses random.new
  claim never uses random.stream
  claim never uses Deck.shuffled

  var rolling = copy dice
  mayor.plan(briefing, edit rolling)
}

// Returns false, and changes nothing, unless three cards have been laid out.
pub fn Game.end_week(edit self) -> Bool {
  // Whatever the mayor makes of the polls, a week with three cards in it ends.
  claim result == (old @plan.size == 3)
  claim if result { @briefing().week() == old @briefing().week() + 1 }
  claim if not result { identical(self, old self) }
  claim identical(self, Game { ..old self, campaign: @campaign, plan: @plan })

  claim if result {
    @briefing().moves == old @briefing().moves + old @plan and @plan.is_empty()
  }

  // The mayor's cards follow from the mayor's own briefing and the week's dice, and from nothing
  // else. The dice are spelled out here, since a helper that made them could hide a secret in them.
  spec before = old @campaign.briefing(:rival)
  spec whims = random.stream(old @deal, 2 * (old @campaign.polls.size + 1))
  claim if result {
    @campaign.briefing(:rival).moves == before.moves + rival_plan(@mayor, before, whims)
  }

  // Each week has its own dice for the mayor and for the pollster, so that nothing that the player
  // does can change what's rolled.
  briefing = @campaign.briefing(:rival)
  dice = random.stream(@deal, 2 * briefing.week())
  plans = Both { you: @plan, rival: rival_plan(@mayor, briefing, dice) }
  var pollster = random.stream(@deal, 2 * briefing.week() + 1)
  if not @campaign.play_week(plans, edit pollster) { return false }
  @plan = []
  true
}

// The districts whose cards have been turned over so far.
pub fn Game.opened(self) -> List<Contest> {
  claim if @stage() == :campaigning { result.is_empty() }
  claim if @campaign.count() is some(all) { result == all[..@boxes_opened] }

  count = @campaign.count() else return []
  count[..@boxes_opened]
}

// This is none until the boxes that have been opened give one side a majority.
pub fn Game.winner(self) -> Side? {
  claim every side: Side { (result == side) == (seats(@opened(), side) >= 18) }

  // No election is left without a winner, and an early call is never overturned.
  claim if @campaign.count() is some(all) {
    (@boxes_opened < 7 or result is not none) and every side: Side {
      result != side or seats(all, side) > seats(all, side.other())
    }
  }

  opened = @opened()
  proof if @campaign.count() is some(all) { contest.majorities_last(all, @boxes_opened) }
  Side.all.first_where(side => seats(opened, side) >= majority)
}

// Who has won, however few of the boxes are open. This is none until the last week has been played.
pub spec fn Game.elected(self) -> Side? {
  if seats(try @campaign.count(), :you) >= 18 { Side.you } else { Side.rival }
}

pub fn Game.near_miss(self) -> NearMiss? {
  claim never panics
  claim if @winner() is none { result is none }
  claim if @winner() == Side.you { result == @campaign.near_miss(:rival) }
  claim if @winner() == Side.rival { result == @campaign.near_miss(:you) }

  @campaign.near_miss((try @winner()).other())
}

// Returns false unless it's election night, with a box still to open.
pub fn Game.open_box(edit self) -> Bool {
  claim result == (old @stage() == :election_night and old @boxes_opened < 7)
  claim identical(self, Game { ..old self, boxes_opened: @boxes_opened })
  claim @boxes_opened == old @boxes_opened + Int(result)

  if @stage() != :election_night or @boxes_opened == district_count { return false }
  @boxes_opened += 1
  true
}

// Opens any boxes that are left, and ends the night. Returns false if it isn't election night.
pub fn Game.finish(edit self) -> Bool {
  claim result == (old @stage() == :election_night)
  claim if not result { identical(self, old self) }
  claim if result {
    identical(self, Game { ..old self, boxes_opened: 7, is_finished: true })
  }

  claim if result { @stage() == :morning_after and @winner() is not none }
  claim if result { @winner() == old @elected() }

  if @stage() != :election_night { return false }
  @boxes_opened = district_count
  @is_finished = true
  true
}

// Nobody uses a favor twice, or two in one week, counting the cards that are only laid out. Nor
// does a mayor use one that they don't have.
pub proof fn favors_are_limited(game: Game, side: Side) {
  spec briefing = game.campaign.briefing(side)
  spec moves = briefing.moves + (if side == :you { game.plan } else { [] })
  claim every i, a in moves {
    every j, b in moves {
      i == j or a.favor is none or b.favor is none or (a.favor != b.favor and i / 3 != j / 3)
    }
  }

  claim if briefing.private_poll is some(poll) {
    side == :you and every i, move in moves { move.favor is none or i / 3 + 1 != poll.week }
  }

  claim side == :you or every move in moves {
    (game.mayor, move.favor) is (_, none) | (:crake, some(:band)) | (:vane, some(:band | :hush_up))
  }
}
