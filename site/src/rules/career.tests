import json
import ./helpers { Scene, save_at }
import ./contest { seats }
import ./island { District }
import ./rival { Mayor }

// The first release saved these. One is a win in deal 1 against Barnaby Plumb, and the other is the
// game after it, in deal 77 against Cornelius Vane, with one of the third week's cards laid out.
const finished: Str = embed "saves/finished.json"
const week_three: Str = embed "saves/week_three.json"

fn load(text: Str) -> Career? { json.try_decode<Career>(text) }

test "a game that the first release saved partway through can be carried on" {
  game = load(week_three)?.game else panic("the save was refused")
  expect game.stage() == :campaigning and game.briefing().week() == 3
  expect game.plan.map(move => move.district) == [District.nubbin]
  expect game.briefing().hand.map(card => Int(card.number)) == [12, 14, 16, 18, 20]
}

test "a result that the first release saved is still a win by 22 seats" {
  career = load(finished) else panic("the save was refused")
  game = career.game else panic("there was a game")
  expect game.stage() == :morning_after and seats(game.opened(), :you) == 22
  expect (career.wins(:plumb, :you), career.wins(:plumb, :rival)) == (1, 0)
}

// Whether a save is refused once a piece of it has been changed.
fn is_refused(save: Str, piece: Str, changed: Str) -> Bool {
  if load(save) is none or not save.contains(piece) { panic("that isn't a piece of a good save") }
  load(save.replace(piece, changed)) is none
}

test "a save is refused unless the cards that are laid out are in your hand" {
  laid = `"plan":[{"card":{"number":14,"stunt":"baby"}`
  expect not is_refused(week_three, laid, `"plan":[{"card":{"number":12,"stunt":"pie"}`)

  // These are last week's card, the mayor's, one that's still in the deck, and a forgery.
  expect is_refused(week_three, laid, `"plan":[{"card":{"number":10,"stunt":"pie"}`)
  expect is_refused(week_three, laid, `"plan":[{"card":{"number":11,"stunt":"baby"}`)
  expect is_refused(week_three, laid, `"plan":[{"card":{"number":26,"stunt":"pie"}`)
  expect is_refused(week_three, laid, `"plan":[{"card":{"number":12,"stunt":"baby"}`)
}

test "a save is refused if it has a box open before the count, or a card laid out after it" {
  expect is_refused(week_three, `"boxes_opened":0`, `"boxes_opened":1`)
  leftover = `"plan":[{"card":{"number":26,"stunt":"handshake"},"district":"gull"}]`
  expect is_refused(finished, `"plan":[]`, leftover)
}

test "a save is refused if a poll is more than five from that week's truth, or below zero" {
  // After the first week you had 8 in Port Grumble. You came to Mount Smug only in the second.
  first = "[0,3,14,0,3,12,8]"
  for figure in [3, 13] {
    expect not is_refused(week_three, first, "[0,3,14,0,3,12,{figure}]")
  }

  for figure in [2, 14, 999, -50, Int.max_value(), Int.min_value()] {
    expect is_refused(week_three, first, "[0,3,14,0,3,12,{figure}]")
  }

  expect is_refused(week_three, first, "[-1,3,14,0,3,12,8]")
  expect is_refused(week_three, first, "[0,3,14,17,3,12,8]")

  // The mayor has never been to the Nubbin.
  expect not is_refused(week_three, "[0,11,0,5,0,6,25]", "[5,11,0,5,0,6,25]")
  expect is_refused(week_three, "[0,11,0,5,0,6,25]", "[6,11,0,5,0,6,25]")
}

test "a save is refused if a card was played before it was drawn" {
  // Each of these swaps one of the first week's cards for the same stunt from the second's draw.
  expect is_refused(week_three, `"number":0,`, `"number":12,`)
  expect is_refused(week_three, `"number":1,`, `"number":13,`)
}

test "a save is refused if its deck or its soft spots aren't those of its deal" {
  expect is_refused(week_three, `"deal":77`, `"deal":78`)

  // Two of your last cards change places, and then one of them becomes a fourth baby.
  ending = `"pie","handshake","handshake","handshake","handshake","handshake"]`
  expect is_refused(
    week_three,
    ending,
    `"handshake","handshake","pie","handshake","handshake","handshake"]`,
  )
  expect is_refused(
    week_three,
    ending,
    `"baby","handshake","handshake","handshake","handshake","handshake"]`,
  )

  // Nobody has played in Nether Wallow, so no poll gives this away.
  expect is_refused(week_three, `"baby","baby","handshake"]`, `"pie","baby","handshake"]`)
}

// Adds a favor to the move that has this card.
fn with_favor(save: Str, card_number: Int, favor: Str) -> Text {
  card = `"card":{"number":` + "{card_number},"
  if not save.contains(card) { panic("that card hasn't been played") }
  save.replace(card, `"favor":"` + favor + `",` + card)
}

test "a save is refused if it breaks the limits on favors, and its record is kept" {
  // Each is fine alone. You played 6 and 8 in week 2, 14 is laid out, and odd cards are the
  // mayor's.
  ((a, first), (b, second)) = each(
    ((0, "band"), (2, "band")),
    ((0, "band"), (6, "band")),
    ((0, "band"), (14, "band")),
    ((6, "band"), (8, "hush_up")),
    ((8, "hush_up"), (14, "hush_up")),
    ((1, "band"), (5, "band")),
  )
  expect load(with_favor(week_three, a, first)) is not none
  expect load(with_favor(week_three, b, second)) is not none
  career = Career.load(with_favor(with_favor(week_three, a, first), b, second))
    else panic("the record was lost")
  expect career.has_lost_its_game() and career.wins(:plumb, :you) == 1
}

test "a save is refused if its mayor has used a favor that they don't have" {
  expect not is_refused(with_favor(week_three, 1, "band"), "vane", "crake")
  expect is_refused(with_favor(week_three, 1, "band"), "vane", "plumb")
  expect is_refused(with_favor(week_three, 15, "hush_up"), "vane", "crake")
}

fn with_private_poll(save: Str, week: Int) -> Text {
  save.replace(`"polls":`, `"private_poll_week":` + "{week}," + `"polls":`)
}

test "a save is refused if its private poll is too early, still to come, or shares its week" {
  week = each(Int.min_value(), 0, 1, 2, 3, 4, 5, 6, Int.max_value())
  expect (load(with_private_poll(week_three, week)) is not none) == (week is 2..=3)
  expect (load(with_private_poll(finished, week)) is not none) == (week is 2..=5)
  expect (load(with_private_poll(with_favor(week_three, 6, "band"), week)) is not none)
    == (week == 3)
  expect (load(with_private_poll(with_favor(week_three, 14, "band"), week)) is not none)
    == (week == 2)
}

test "a save is refused if it has the private poll on a card" {
  expect load(with_favor(week_three, each(0, 14), "private_poll")) is none
}

test "a save is refused if its result isn't on the record" {
  outcome = `{"deal":1,"mayor":"plumb","winner":"you"}`
  expect is_refused(finished, outcome, "")
  expect is_refused(finished, outcome, `{"deal":1,"mayor":"vane","winner":"you"}`)
}

test "whichever of the game's names or numbers is changed, the record is kept" {
  save = each(week_three, finished)
  end = save.find_bytes(`,"outcomes"`) else panic("the record follows the game")
  var games_lost = 0
  for at in `{"game":`.size..end {
    extra = match (save[at - 1], save[at]) {
      ('"', 'a'..='z') => "x"
      (':' | '[' | ',', '1'..='9') => "9"
      else => continue
    }

    career = Career.load("{save[..at]}{extra}{save[at..]}") else panic("the save was refused")
    expect career.outcomes == [Outcome { deal: 1, mayor: :plumb, winner: :you }]
    expect career.has_lost_its_game() == (career.game is none)
    if career.game is none { games_lost += 1 }
  }

  expect games_lost > 100
}

test "a save that play has reached loads whole" {
  save = save_at(each(Scene.all), :vane)
  career = Career.load(save) else panic("the save was refused")
  expect json.encode(career) == save and not career.has_lost_its_game()
}

fn lose(edit career: Career, deal: Deal, mayor: Mayor) {
  helpers.begin(edit career, deal, mayor)
  helpers.lose_five_weeks(edit career)
  helpers.finish(edit career)
}

fn record(career: Career) -> List<(Int, Int)> {
  Mayor.all.map(mayor => (career.wins(mayor, :you), career.wins(mayor, :rival)))
}

test "a campaign that's given up counts only if its last week had been played" {
  scene = each(Scene.all)
  var career = load(save_at(scene, :crake)) else panic("the save was refused")
  helpers.begin(edit career, 2, :plumb)
  expect record(career) == [(0, 0), (0, Int(scene is :night | :morning)), (0, 0)]
}

test "a game is a replay only if both the deal and the mayor are the same" {
  var career = load(finished) else panic("the save was refused")
  lose(edit career, 1, :plumb)
  expect record(career) == [(1, 0), (0, 0), (0, 0)]
  lose(edit career, 1, :vane)
  expect record(career) == [(1, 0), (0, 0), (0, 1)]
  lose(edit career, 2, :plumb)
  expect not career.finish(copy career)
  expect record(career) == [(1, 1), (0, 0), (0, 1)]
}
