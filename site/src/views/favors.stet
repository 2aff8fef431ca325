// The button that shows which favors are left, and the panel that calls them in.
import widgets/floating
import widgets/menus
import ../rules/favor { CardFavor, Favor, card_favors }
import ../rules/force { Move }
import ../state
import ../week
import ./favor_badge { FavorBadge, effect }
import ./private_poll { PrivatePollSlip }

// One that's on a card that's laid out is still yours to take back.
type Standing = left | laid | spent

fn standing(favor: Favor) -> Standing {
  if state.briefing.spent_in(favor) is not none { return :spent }
  if state.game.plan.any(move => move.favor == favor) { :laid } else { :left }
}

pub view Favors() {
  <div class="favors">
    <menus.Popover
      class="plain"
      aria-label="Favors"
      popup_label="Your favors"
      placement={floating.Placement { side: :top, align: :center }}
    >
      view label() {
        <span class="badges">
          for favor in Favor.all {
            <span class="is-{standing(favor).name}"><FavorBadge favor={favor}/></span>
          }
        </span>
        "Favors"
      }
      <h2>"Call in a favor " <small>"Each once, and one a week"</small></h2>
      for favor in card_favors {
        <Entry favor={favor}><CardChoices favor={favor}/></Entry>
      }
      <Entry favor={:private_poll}>
        <button class="plain" on.click={ask_for_private_poll()}>
          <b>"Take the private poll"</b>
        </button>
      </Entry>
      <PrivatePollSlip/>
    </menus.Popover>
  </div>
}

fn ask_for_private_poll() {
  menus.close_popover()
  week.take_private_poll()
}

// `children` has the way to use the favor, and gives way to the reason if it can't be used.
view Entry(favor: Favor, children: view()) {
  <section class="entry" id="favor-{favor.name}" aria-label={favor.title}>
    <h3><FavorBadge favor={favor}/> {favor.title}</h3>
    <p>{effect(favor)}</p>
    if week.why_not(favor) is some(reason) { <p class="why-not">{reason}</p> } else { children() }
  </section>
}

view CardChoices(favor: CardFavor) {
  fn choose(move: Move) {
    week.press_favor(favor, move)
    menus.close_popover()
  }

  <div class="choices">
    for place, move in state.game.plan key move.card.number {
      <button
        class="plain tint-{move.card.stunt.name}"
        class.chosen={move.favor == favor}
        on.click={choose(move)}
      >
        <b>"{move.card.stunt.title} "</b>
        <span>"{move.district.title} "</span>
        <i>{outcome(favor, place, move)}</i>
      </button>
    }
  </div>
}

// What a press would do to the card at this place in the week.
fn outcome(favor: CardFavor, place: Int, move: Move) -> Text {
  if move.favor == favor { return "Take it off" }
  earlier = state.game.plan[..place]
  worth = state.briefing.preview(move, earlier).force
  if favor == :hush_up { return "Hide {worth}" }
  "{worth} → {state.briefing.preview(Move { ..move, favor }, earlier).force}"
}
