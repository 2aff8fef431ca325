// Fitting a ballot box's cards into the window. Only the code knows how many cards there are, and
// only the browser knows how much room there is. So this says how long the rows would be for each
// number of them, and box_fit.css picks the number that leaves the cards largest.
import ../rules/contest { Contest }
import ../rules/sides { Side }

// `children` has both candidates' tallies, each with its cards in a list.
pub view BoxFit(contest: Contest, children: view()) {
  <div
    class="tallies"
    style.--across-2-rows="{fewest_across(contest, 2)}"
    style.--across-3-rows="{fewest_across(contest, 3)}"
    style.--across-4-rows="{fewest_across(contest, 4)}"
    style.--across-5-rows="{fewest_across(contest, 5)}"
  >
    children()
  </div>
}

// How many cards a row has to hold, for the box to take no more than so many rows. Each side has
// rows of its own, and takes up one even if it never came.
fn fewest_across(contest: Contest, rows: Int) -> Int {
  require rows >= 2

  piles = Side.all.map(side => max(contest.plays.of(side).size, 1))
  var across = 1
  while piles.sum(pile => pile.ceil_div(across)) > rows { across += 1 }
  across
}
