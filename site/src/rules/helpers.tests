// Short ways to write cards and moves in tests.
import ./deck { Card, Stunt }
import ./favor { CardFavor }
import ./force { Move, SoftSpots }
import ./game { Game }
import ./island { District }

pub fn all_love(stunt: Stunt) -> SoftSpots { SoftSpots(List.filled(7, stunt)) }

// A move whose card's number doesn't matter.
pub fn move(stunt: Stunt, district: District, favor: CardFavor? = none) -> Move {
  Move { card: Card { number: 0, stunt }, district, favor }
}

// Sends the first three cards in the hand to these districts, and ends the week.
pub fn play_week(edit game: Game, districts: [District]) {
  for i, card in game.briefing().hand[..3] {
    if not game.lay(Move { card, district: districts[i] }) { panic("the card was refused") }
  }

  if not game.end_week() { panic("the week was refused") }
}
