// All that's kept between visits: the latest game, and how earlier ones ended.
import json { Json }
import ./game { Deal, Game }
import ./rival { Mayor }
import ./sides { Side }

pub data Outcome { deal: Deal, mayor: Mayor, winner: Side }

pub data Career { game: Game? = none, outcomes: List<Outcome> = [] }
pub Career is Json

// Ends election night. Only the first result of a deal goes on the record, since by the second you
// have seen the mayor's cards.
pub fn Career.finish(edit self) {
  edit game = @game else return
  if not game.finish() { return }
  winner = game.winner() else panic("every district has been counted")
  is_replay = @outcomes.any(it => it.deal == game.deal and it.mayor == game.mayor)
  if not is_replay {
    @outcomes.push(Outcome { deal: game.deal, mayor: game.mayor, winner })
  }
}

pub fn Career.wins(self, mayor: Mayor, side: Side) -> Int {
  @outcomes.count(outcome => outcome.mayor == mayor and outcome.winner == side)
}
