// What's true of every campaign, beyond the claims of any one function. This is a part of the
// module because it speaks of the private deck and moves.
part of campaign

import ../deck { Stunt }
import ../force { public_support }
import ../outlook { Outlook, outlooks }
import ../poll { is_fair }

// No card is played twice, whether by one candidate or by both.
pub proof fn cards_are_played_once(campaign: Campaign) {
  spec all = campaign.moves.you + campaign.moves.rival
  claim every i, a in all {
    every j, b in all { i == j or a.card.number != b.card.number }
  }
}

// A candidate's briefing stays the same whatever the other holds, wherever the other has been,
// whichever favors the other has used, and whatever is left in the deck, so long as the polls do.
// For the challenger, those include the private one.
pub proof fn nobody_can_peek(side: Side, a: Campaign, b: Campaign) {
  require identical(a.polls, b.polls) and identical(a.soft_spots, b.soft_spots)
  require identical(a.moves.of(side), b.moves.of(side))
  require side == :rival or identical(a.private_poll(), b.private_poll())
  require every number in 0..cards_drawn(a.polls.size) {
    drawer(number) != side or a.deck.card(number) == b.deck.card(number)
  }

  claim identical(a.briefing(side), b.briefing(side))
}

// From the cards that were really played to the figures for the map: your totals are exact, and a
// district is called ahead or behind only if it is. The one exception is a lead in the newspaper's
// poll, which a card that the mayor has hushed may undo.
pub proof fn the_map_is_true(campaign: Campaign, plan: [Move], outlook: Outlook) {
  require outlooks(campaign.briefing(:you), plan).has(outlook)

  spec yours = support(score(campaign.moves.you + plan, campaign.soft_spots), outlook.district)
  spec theirs = support(score(campaign.moves.rival, campaign.soft_spots), outlook.district)
  spec seen = public_support(score(campaign.moves.rival, campaign.soft_spots), outlook.district)
  spec has_hushed = any move in campaign.moves.rival { move.favor is some(:hush_up) }
  claim outlook.yours == yours
  claim if outlook.lean() == :ahead { yours > seen and (has_hushed or yours > theirs) }
  claim if outlook.lean() == :behind { yours < theirs }

  // In the private poll's week, only level totals are too close to call.
  claim if campaign.private_poll_week == campaign.polls.size + 1 {
    outlook.exact == theirs
      and (outlook.lean() == :ahead) == (yours > theirs)
      and (outlook.lean() == :behind) == (yours < theirs)
  }

  force.only_a_hush_up_hides(score(campaign.moves.rival, campaign.soft_spots), outlook.district)
  prove if outlook.polled is some(figure) { is_fair(figure, seen) } else { theirs == 0 }
  prove outlook.exact is none or outlook.exact == theirs
}

// What a briefing says is still to come is just what's left in the deck for that candidate.
pub proof fn supplies_are_true(campaign: Campaign, side: Side, stunt: Stunt) {
  spec drawn = cards_drawn(campaign.polls.size)
  claim campaign.briefing(side).undrawn(stunt)
    == campaign.deck.supply(side, stunt, drawn, deck_size)
  claim 0 <= campaign.briefing(side).undrawn(stunt) <= campaign.briefing(side).unplayed(stunt)

  moves = campaign.moves.of(side)
  deck.supplies_are_equal(campaign.deck, side, stunt)
  range_list_join(0, drawn, deck_size)
  held_or_played(side, moves, drawn, n => campaign.deck.has_at(n, stunt))
  count_same(
    moves,
    move => move.card.stunt == stunt,
    move => campaign.deck.has_at(move.card.number, stunt),
  )
  held = unplayed(side, moves, campaign.polls.size)
  prove campaign.hand(side).count(card => card.stunt == stunt)
    == held.count(n => campaign.deck.has_at(n, stunt))
  prove held.count(n => campaign.deck.has_at(n, stunt))
    == range_list(0, drawn)
      .filter(n => is_held(n, side, moves))
      .count(n => campaign.deck.has_at(n, stunt))
  count_of_filter(
    range_list(0, drawn),
    n => is_held(n, side, moves),
    n => campaign.deck.has_at(n, stunt),
  )
}
