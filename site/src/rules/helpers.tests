// What tests share of the rules: short ways to write moves, and ways to play a game or a career on.
import json
import random
import ./campaign { Campaign }
import ./career { Career, Step }
import ./deck { Card, Stunt }
import ./favor { CardFavor }
import ./force { Move, SoftSpots }
import ./game { Deal, Game }
import ./island { District }
import ./rival { Mayor }
import ./sides { Both, Side }

pub fn all_love(stunt: Stunt) -> SoftSpots { SoftSpots(List.filled(7, stunt)) }

// A move whose card's number doesn't matter.
pub fn move(stunt: Stunt, district: District, favor: CardFavor? = none) -> Move {
  Move { card: Card { number: 0, stunt }, district, favor }
}

// Sends the first three cards in the hand to these districts, and ends the week.
pub fn play_week(edit game: Game, districts: [District]) {
  for i, card in game.briefing().hand[..3] {
    if not game.lay(Move { card, district: districts[i] }) { panic("the card was refused") }
  }

  if not game.end_week() { panic("the week was refused") }
}

// This and the steps below are taken by a player who can see the career as it stands.
pub fn begin(edit career: Career, deal: Deal, mayor: Mayor) {
  if not career.begin(deal, mayor, copy career) { panic("the game was refused") }
}

fn play(edit career: Career, step: Step) {
  if not career.play(step, copy career) { panic("the step was refused") }
}

pub fn finish(edit career: Career) {
  if not career.finish(copy career) { panic("the count was refused") }
}

// Lays the first cards of the hand in the Nubbin.
fn lay(edit career: Career, cards: Int) {
  hand = career.game?.briefing().hand else panic("a game has begun")
  for card in hand[..cards] { play(edit career, :lay(Move { card, district: :nubbin })) }
}

fn lose_a_week(edit career: Career) {
  lay(edit career, 3)
  play(edit career, :end_week)
}

// Sends every card to one district, which can't win.
pub fn lose_five_weeks(edit career: Career) {
  for _ in 0..5 { lose_a_week(edit career) }
}

// Lays a card, ends the week or opens a box, if there's any of that left to do.
pub fn take_any_step(edit career: Career) {
  game = copy career.game else return
  lays: List<Step> = game.briefing().hand.map(card => :lay(Move { card, district: :nubbin }))
  for step in lays + [Step.end_week, :open_box] {
    if career.play(step, copy career) { return }
  }
}

pub type Scene = title | one_laid | three_laid | second_week | night | morning

// Begins the first deal, and plays it as far as the scene.
pub fn play_to(edit career: Career, scene: Scene, mayor: Mayor) {
  if scene != :title { begin(edit career, 1, mayor) }
  match scene {
    :title => {}
    :one_laid => lay(edit career, 1)
    :three_laid => lay(edit career, 3)
    :second_week => lose_a_week(edit career)
    :night | :morning => lose_five_weeks(edit career)
  }

  if scene == :morning { finish(edit career) }
}

// These all have the first deal, so that a move in one would be legal in another.
pub fn save_at(scene: Scene, mayor: Mayor) -> Text {
  var career = Career()
  play_to(edit career, scene, mayor)
  json.encode(career)
}

// A save in which Nether Wallow has just been counted, with each side's first so many cards in it.
// The rest went to Port Grumble. Each side's third card has the band, and its fourth is hushed up.
// No mayor need ever have played like this, since a save isn't checked for that.
pub fn save_with_piles(deal: Deal, piles: Both<Int>) -> Text {
  var rng = random.stream(deal, 0)
  var campaign = Campaign(edit rng)
  for _ in 0..5 {
    plans = Both { you: pile_on(campaign, :you, piles), rival: pile_on(campaign, :rival, piles) }
    if not campaign.play_week(plans, edit rng) { panic("the week was refused") }
  }

  `{"game":{"mayor":"vane","boxes_opened":5,`
    + "\"deal\":{deal},\"campaign\":{json.encode(campaign)}"
    + `}}`
}

fn pile_on(campaign: Campaign, side: Side, piles: Both<Int>) -> List<Move> {
  briefing = campaign.briefing(side)
  List.filled_by(3, i => {
    place = briefing.moves.size + i
    favor: CardFavor? = match place {
      2 => :band
      3 => :hush_up
      else => none
    }

    Move {
      card: briefing.hand[i],
      district: if place < piles.of(side) { :wallow } else { :grumble },
      favor,
    }
  })
}
