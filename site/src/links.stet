// A link can name a deal and a mayor, so that a friend can try the same election.
import browser
import router
import ./rules/game { Deal, Game }
import ./rules/rival { Mayor }

// What the page's own address names.
pub live deal: Deal? = Deal.of(router.query("deal")?.to_int() else 0)
pub live mayor = Mayor.from_name(router.query("mayor") else "")

pub fn link_to(game: Game) -> Text {
  "{window.location.origin}/?deal={game.deal}&mayor={game.mayor.name}"
}

// Takes the deal out of the address, so that a reload comes back to the game.
pub fn forget_deal() {
  if @deal is not none { router.replace("/") }
}
