import json
import ./contest { seats }
import ./island { District }

// The first release saved these. One is a win in deal 1 against Barnaby Plumb, and the other is the
// game after it, in deal 77 against Cornelius Vane, with one of the third week's cards laid out.
const finished: Str = embed "saves/finished.json"
const week_three: Str = embed "saves/week_three.json"

fn load(text: Str) -> Career? { json.try_decode<Career>(text) }

test "a game that the first release saved partway through can be carried on" {
  game = load(week_three)?.game else panic("the save was refused")
  expect game.stage() == :campaigning and game.briefing().week() == 3
  expect game.plan.map(move => move.district) == [District.nubbin]
  expect game.briefing().hand.map(card => Int(card.number)) == [12, 14, 16, 18, 20]
}

test "a result that the first release saved is still a win by 22 seats" {
  career = load(finished) else panic("the save was refused")
  game = career.game else panic("there was a game")
  expect game.stage() == :morning_after and seats(game.opened(), :you) == 22
  expect (career.wins(:plumb, :you), career.wins(:plumb, :rival)) == (1, 0)
}
