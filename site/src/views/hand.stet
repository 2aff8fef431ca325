// The tray along the bottom, with your hand and the button that ends the week.
import ../rules/briefing { campaign_weeks }
import ../rules/deck { Card }
import ../rules/force { cards_per_week }
import ../state
import ./cards { CardBack, CardFace }

pub view Tray() {
  live is_last_week = state.briefing.week() == campaign_weeks

  <section class="tray" aria-label="Your hand">
    <ul class="hand" id="hand" tabindex="-1">
      for i, card in state.briefing.hand {
        <li style.--place="{i}"><HandCard card={card}/></li>
      }
    </ul>
    <div class="controls">
      <p class="prompt" class.nudge={state.nudge is not none} role="status">
        {state.nudge else prompt()}
      </p>
      <button class="big" disabled={not state.is_week_full} on.click={end_week()}>
        if @is_last_week { "Go to the count" } else { "End the week" }
      </button>
    </div>
  </section>
}

// The button is about to be disabled, so the focus moves on to the new hand.
pub fn end_week() {
  state.end_week()
  if state.game.stage() == :campaigning { Window.focus("hand") }
}

fn prompt() -> Text {
  if state.held is some(card) { return "Now choose a district for the {card.stunt.noun}." }
  match cards_per_week - state.game.plan.size {
    0 => "All three are down. You can still take one back."
    1 => "Pick one more card."
    2 => "Pick two more cards."
    else => "Pick a card, then a district. You play three a week."
  }
}

view HandCard(card: Card) {
  live destination = state.destination(card)

  <button
    class="plain hand-card"
    class.laid={@destination is not none}
    aria-pressed={state.held == card}
    aria-label={
      if @destination is some(district) {
        "Take back the {card.stunt.noun} from {district.title}"
      } else {
        "{card.stunt.title}, force {card.stunt.force}"
      }
    }
    on.click={state.press_card(card)}
  >
    if @destination is some(district) {
      <CardBack side={:you}/>
      <span class="address"><b>{district.title}</b><small>"Take back"</small></span>
    } else {
      <CardFace card={card}/>
    }
  </button>
}
