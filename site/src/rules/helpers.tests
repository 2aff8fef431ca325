// Short ways to write cards and moves in tests.
import ./deck { Card, Stunt }
import ./force { Move, SoftSpots }
import ./island { District }

pub fn all_love(stunt: Stunt) -> SoftSpots { SoftSpots(List.filled(7, stunt)) }

// A move whose card's number doesn't matter.
pub fn move(stunt: Stunt, district: District) -> Move {
  Move { card: Card { number: 0, stunt }, district }
}
