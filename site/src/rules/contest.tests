import ./deck { Card }
import ./force { score }
import ./helpers { all_love, move }

// Each card is given as its force and its week.
fn contest_of(yours: [(Int, Int)], theirs: [(Int, Int)]) -> Contest {
  Contest { district: :smug, plays: Both { you: plays_of(yours), rival: plays_of(theirs) } }
}

fn plays_of(cards: [(Int, Int)], district: District = :smug) -> List<Play> {
  List.filled_by(cards.size, i => Play {
    card: Card { number: i, stunt: :pie },
    district,
    force: cards[i].0,
    week: cards[i].1,
  })
}

fn fates(contest: Contest, side: Side) -> List<Fate> {
  contest.plays.of(side).map(play => contest.fate(side, play))
}

test "one point is enough, however late it comes" {
  expect contest_of([(8, 5), (1, 5)], [(8, 1)]).verdict()
    == Verdict { winner: :you, reason: :more_force }
  expect contest_of([(8, 1)], [(9, 5)]).verdict() == Verdict { winner: :rival, reason: :more_force }
}

test "a tie goes to whoever came in an earlier week" {
  expect contest_of([(4, 1), (4, 5)], [(8, 2)]).verdict()
    == Verdict { winner: :you, reason: :came_first }
  expect contest_of([(8, 3)], [(4, 2), (4, 4)]).verdict()
    == Verdict { winner: :rival, reason: :came_first }
}

test "the mayor keeps a tied district if both came in the same week, or neither came" {
  kept = Verdict { winner: :rival, reason: :sitting_mayor }
  expect contest_of([(8, 2)], [(8, 2)]).verdict() == kept
  expect contest_of([], []).verdict() == kept
}

test "the loser wastes every card, and the winner wastes the weakest that it can spare" {
  contest = contest_of([(4, 1), (12, 2), (3, 3), (8, 4)], [(9, 1), (6, 2)])
  expect fates(contest, :you) == [:overkill, :needed, :overkill, :needed]
  expect fates(contest, :rival) == [:lost_cause, :lost_cause]
}

test "a card is needed if the tiebreak would go the other way without it" {
  expect fates(contest_of([(1, 1), (8, 3)], [(8, 2)]), :you) == [:needed, :needed]
  expect fates(contest_of([(8, 1), (1, 3)], [(8, 2)]), :you) == [:needed, :overkill]
}

test "the mayor needs no card where the challenger never came" {
  expect fates(contest_of([], [(8, 2)]), :rival) == [:overkill]
}

type Force = Int where 1 <= it <= 6
type Week = Int where 1 <= it <= 5
type Cards = List<(Force, Week)> where it.size <= 15

fn widened(cards: Cards) -> List<(Int, Int)> {
  cards.map(((force, week)) => (Int(force), Int(week)))
}

// The claims of `needed` say what its answer is, but not that there always is one.
test "finding the cards that were needed never panics" (yours: Cards, theirs: Cards) {
  expect contest_of(widened(yours), widened(theirs)).needed() returns _
}

test "a district's seats all go to its winner" {
  yours = plays_of([(8, 1)], :grumble) + plays_of([(2, 1)], :soggy) + plays_of([(4, 1)], :gull)
  all = contests(Both { you: yours, rival: plays_of([(5, 1)], :gull) })
  expect (seats(all, :you), seats(all, :rival)) == (11, 24)
}

test "a hushed card that came first wins a tie, and isn't wasted" {
  yours = score([move(:pie, :smug, favor: :hush_up)], all_love(:baby))
  theirs = score(List.filled(3, move(:handshake, :nubbin)) + [move(:pie, :smug)], all_love(:baby))
  contest = Contest(:smug, Both { you: yours, rival: theirs })
  expect (contest.total(:you), contest.total(:rival)) == (8, 8)
  expect contest.verdict() == Verdict { winner: :you, reason: :came_first }
  expect fates(contest, :you) == [:needed]
}
