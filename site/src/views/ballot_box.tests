import ../rules/deck { Card }
import ../rules/sides { Both }

fn visit(week: Int) -> List<Play> {
  [Play { card: Card { number: 0, stunt: :pie }, district: :smug, week, force: 8 }]
}

fn declare(you: List<Play>, rival: List<Play>) -> Text {
  declaration(Contest { district: :smug, plays: Both { you, rival } })
}

test "a tie is declared with the reason that it went the way it did" {
  expect declare(visit(1), visit(2)) == "A tie at 8! You take Mount Smug by having come first."
  expect declare(visit(3), visit(2))
    == "A tie at 8! The mayor holds Mount Smug by having come first."
  expect declare(visit(2), visit(2))
    == "A tie at 8! You both came in the same week, so the mayor holds Mount Smug."
  expect declare([], []) == "Nobody came, so Mount Smug stays with the mayor."
}
