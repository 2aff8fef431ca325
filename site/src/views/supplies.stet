// What's left to spend: the deck, and above all the babies.
import ../rules/campaign { cards_drawn }
import ../rules/deck { Stunt, deck_size }
import ../state
import ./art { StuntArt }
import ./cards { CardBack }

pub view DeckPanel() {
  live cards_left = deck_size - cards_drawn(state.briefing.polls.size)

  <section class="deck" aria-label="The deck">
    <div class="heap" aria-hidden="true">
      for layer in 0..@cards_left / 6 {
        <span style.--layer="{layer}"><CardBack side={none}/></span>
      }
    </div>
    if @cards_left == 0 {
      <div>
        <h2>"The deck is empty"</h2>
        <p>"These are your last cards, and no poll can warn the mayor of them."</p>
      </div>
    } else {
      <div>
        <h2>"{@cards_left} cards in the deck"</h2>
        <p>"Your half of them will be"</p>
        <ul>
          for stunt in Stunt.all {
            count = state.briefing.undrawn(stunt)
            <li
              class.spent={count == 0}
              role="img"
              aria-label={count.with_noun(stunt.noun, stunt.plural)}
            >
              {count} <StuntArt stunt={stunt}/>
            </li>
          }
        </ul>
      </div>
    }
  </section>
}

pub view BabyCounter() {
  live left =
    state.briefing.unplayed(:baby) - state.game.plan.count(move => move.card.stunt == :baby)

  <p class="babies">
    <span class="words">
      if @left == 0 { "Out of babies" } else { "{@left.with_noun("baby", "babies")} left" }
    </span>
    for i in 0..Stunt.baby.share {
      <span class="baby" class.spent={i >= @left}><StuntArt stunt={:baby}/></span>
    }
  </p>
}
