// The tray along the bottom, with your hand, your favors and the buttons that restart and end the
// week.
import browser
import icons { Icon }
import extra/sortable/dragging { Point }
import ../rules/briefing { campaign_weeks }
import ../rules/deck { Card }
import ../rules/force { cards_per_week }
import ../rules/island { District }
import ../state
import ../week
import ./cards { CardBack, CardFace }
import ./favor_badge { FavorBadge, mention }
import ./favors { Favors }

pub view Tray() {
  live is_last_week = state.briefing.week() == campaign_weeks
  live drag = dragging.drag<Card>(
    on.lift: week.pick_up(value),
    on.follow: aim(),
    on.drop: drop(),
    on.cancel: week.put_down(),
  )

  // A key can put the card down in the middle of a drag.
  fn aim() {
    if week.held is not none { week.aim_at(district_under(@drag.pointer)) }
  }

  fn drop() {
    if week.held is none { return }
    if district_under(@drag.pointer) is some(district) {
      week.lay_in(district)
    } else {
      week.put_down()
    }
  }

  fn can_drag(card: Card) -> Bool { not week.is_full and state.game.move_of(card) is none }

  <section class="tray" aria-label="Your hand">
    <ul
      class="hand"
      id="hand"
      tabindex="-1"
      on.touchmove={if @drag.is_lifted { event.prevent_default() }}
    >
      for i, card in state.briefing.hand {
        <li
          style.--place="{i}"
          class.lifted={@drag.is_lifted and week.held == card}
          on.pointerdown={if can_drag(card) { @drag.begin(card, event.handle) }}
        >
          <HandCard card={card}/>
        </li>
      }
    </ul>
    <div class="controls">
      <p class="prompt" class.nudge={week.nudge is not none} role="status">
        {week.nudge else next_step()}
      </p>
      <button class="plain restart" on.click={week.start_over()}>
        <Icon name={icons.undo_2}/>
        "Restart week"
      </button>
      <Favors/>
      <button class="big" disabled={not week.is_full} on.click={end_week()}>
        if @is_last_week { "Go to the count" } else { "End the week" }
      </button>
    </div>
  </section>
  if @drag.is_lifted and week.held is some(card) {
    <div
      class="in-flight"
      style.left="{@drag.pointer.x}px"
      style.top="{@drag.pointer.y}px"
      aria-hidden="true"
    >
      <CardFace card={card}/>
    </div>
  }
}

fn district_under(point: Point) -> District? {
  element = try document.element_from_point(point.x, point.y)
  place = try element.closest("[data-district]")
  District.from_name(try place.get_attribute("data-district"))
}

// The button is about to be disabled, so the focus moves on to the new hand.
pub fn end_week() {
  state.end_week()
  if state.game.stage() == :campaigning { Window.focus("hand") }
}

fn next_step() -> Text {
  if week.held is some(card) { return "Now choose a district for the {card.stunt.noun}." }
  match cards_per_week - state.game.plan.size {
    0 => "All three are down. You can still take one back."
    1 => "Pick one more card."
    2 => "Pick two more cards."
    else => "Pick a card, then a district. You play three a week."
  }
}

view HandCard(card: Card) {
  live laid = state.game.move_of(card)

  <button
    class="plain hand-card"
    class.laid={@laid is not none}
    aria-pressed={week.held == card}
    aria-label={
      if @laid is some(move) {
        "Take back the {card.stunt.noun} from {move.district.title}{mention(move.favor)}"
      } else {
        "{card.stunt.title}, force {card.stunt.force}"
      }
    }
    on.click={week.press_card(card)}
  >
    if @laid is some(move) {
      <CardBack side={:you}/>
      <span class="address"><b>{move.district.title}</b><small>"Take back"</small></span>
      if move.favor is some(favor) { <FavorBadge favor={favor}/> }
    } else {
      <CardFace card={card}/>
    }
  </button>
}
