// The tray along the bottom, with your hand, your favors and the buttons that restart and end the
// week.
import browser
import icons { Icon }
import extra/sortable/dragging { Point }
import ../rules/briefing { campaign_weeks }
import ../rules/deck { Card }
import ../rules/force { cards_per_week }
import ../rules/island { District }
import ../state
import ./cards { CardBack, CardFace }
import ./favor_badge { FavorBadge, mention }
import ./favors { Favors }

pub view Tray() {
  live is_last_week = state.briefing.week() == campaign_weeks
  live drag = dragging.drag<Card>(
    on.lift: state.pick_up(value),
    on.follow: aim(),
    on.drop: drop(),
    on.cancel: state.put_down(),
  )

  // A key can put the card down in the middle of a drag.
  fn aim() {
    if state.held is not none { state.aim_at(district_under(@drag.pointer)) }
  }

  fn drop() {
    if state.held is none { return }
    if district_under(@drag.pointer) is some(district) {
      state.lay_in(district)
    } else {
      state.put_down()
    }
  }

  fn can_drag(card: Card) -> Bool { not state.is_week_full and state.destination(card) is none }

  <section class="tray" aria-label="Your hand">
    <ul
      class="hand"
      id="hand"
      tabindex="-1"
      on.touchmove={if @drag.is_lifted { event.prevent_default() }}
    >
      for i, card in state.briefing.hand {
        <li
          style.--place="{i}"
          class.lifted={@drag.is_lifted and state.held == card}
          on.pointerdown={if can_drag(card) { @drag.begin(card, event.handle) }}
        >
          <HandCard card={card}/>
        </li>
      }
    </ul>
    <div class="controls">
      <p class="prompt" class.nudge={state.nudge is not none} role="status">
        {state.nudge else next_step()}
      </p>
      <button class="plain restart" on.click={state.start_week_over()}>
        <Icon name={icons.undo_2}/>
        "Restart week"
      </button>
      <Favors/>
      <button class="big" disabled={not state.is_week_full} on.click={end_week()}>
        if @is_last_week { "Go to the count" } else { "End the week" }
      </button>
    </div>
  </section>
  if @drag.is_lifted and state.held is some(card) {
    <div
      class="in-flight"
      style.left="{@drag.pointer.x}px"
      style.top="{@drag.pointer.y}px"
      aria-hidden="true"
    >
      <CardFace card={card}/>
    </div>
  }
}

fn district_under(point: Point) -> District? {
  element = try document.element_from_point(point.x, point.y)
  place = try element.closest("[data-district]")
  District.from_name(try place.get_attribute("data-district"))
}

// The button is about to be disabled, so the focus moves on to the new hand.
pub fn end_week() {
  state.end_week()
  if state.game.stage() == :campaigning { Window.focus("hand") }
}

fn next_step() -> Text {
  if state.held is some(card) { return "Now choose a district for the {card.stunt.noun}." }
  match cards_per_week - state.game.plan.size {
    0 => "All three are down. You can still take one back."
    1 => "Pick one more card."
    2 => "Pick two more cards."
    else => "Pick a card, then a district. You play three a week."
  }
}

view HandCard(card: Card) {
  live destination = state.destination(card)
  live favor = state.game.plan.first_where(move => move.card == card)?.favor

  <button
    class="plain hand-card"
    class.laid={@destination is not none}
    aria-pressed={state.held == card}
    aria-label={
      if @destination is some(district) {
        "Take back the {card.stunt.noun} from {district.title}{mention(@favor)}"
      } else {
        "{card.stunt.title}, force {card.stunt.force}"
      }
    }
    on.click={state.press_card(card)}
  >
    if @destination is some(district) {
      <CardBack side={:you}/>
      <span class="address"><b>{district.title}</b><small>"Take back"</small></span>
      if @favor is some(favor) { <FavorBadge favor={favor}/> }
    } else {
      <CardFace card={card}/>
    }
  </button>
}
