// The rules in full. Their figures come from the code that applies them.
import widgets/dialog
import ../rules/briefing { campaign_weeks }
import ../rules/campaign { hand_size }
import ../rules/deck { Stunt, deck_size }
import ../rules/favor { Favor }
import ../rules/force { cards_per_week, soft_spot_bonus }
import ../rules/island { majority, total_seats }
import ../rules/poll { margin_of_error }
import ./art { StuntArt }
import ./favor_badge { FavorBadge, effect }
import ./keys { KeyHelp }

pub view RulesDialog(on.close) {
  <dialog.Dialog aria-label="How to play" class="rules" on.close={on.close()}>
    <h2 tabindex="-1" autofocus>"How to play"</h2>
    <p>
      "Win {majority} of the island's {total_seats} seats. For {campaign_weeks} weeks, you and the mayor "
      "each play {cards_per_week} cards face down, in any districts, and then draw back up to {hand_size}."
    </p>
    <ul class="stunts">
      for stunt in Stunt.all {
        <li class="tint-{stunt.name}">
          <StuntArt stunt={stunt}/>
          <span><b>{stunt.title}</b> "Force {stunt.force}. You draw {stunt.share}."</span>
        </li>
      }
    </ul>
    <dl>
      <dt>"One deck"</dt>
      <dd>
        "You both draw from the same {deck_size} cards, stacked so that you each get the same mix. A card is played once, and nothing is reshuffled."
      </dd>
      <dt>"Soft spots"</dt>
      <dd>
        "A stunt has {soft_spot_bonus} more force in a district that loves it, which the heart shows."
      </dd>
      <dt>"Going stale"</dt>
      <dd>
        "A stunt then loses half its force for each time that you've done it in the district, and a quarter for each time next door. It always keeps a quarter. The mayor's stunts don't spoil yours."
      </dd>
      <dt>"Polls"</dt>
      <dd>
        "After each week, a poll gives both totals in every district, each off by up to {margin_of_error}, without any hushed card. That's all that the mayor knows of you, too."
      </dd>
      <dt>"The count"</dt>
      <dd>"The larger exact total takes all of a district's seats."</dd>
      <dt>"Ties"</dt>
      <dd>
        "A tie goes to whoever first played there in an earlier week. If that was the same week, or nobody came, the mayor keeps the district."
      </dd>
      <dt>"Favors"</dt>
      <dd>
        "You have three, beside your hand. Each can be used once a campaign, and only one in any week. Until the week ends, one that's on a card can be moved or taken off. Crake has the band, and Vane has the band and the hush-up, and you won't be told when they use them."
      </dd>
      for favor in Favor.all {
        <dt><FavorBadge favor={favor}/> " {favor.title}"</dt>
        <dd>"{effect(favor)} {small_print(favor)}"</dd>
      }
      <dt>"Starting over"</dt>
      <dd>
        "“Restart week” takes back all the cards that you've laid this week, and a band or a hush-up that's on one, as often as you like. A private poll stays spent."
      </dd>
      <dt>"Your record"</dt>
      <dd>
        "A deal counts once against each mayor, the first time that you play all {campaign_weeks} weeks of it, even if you then leave the count for a new campaign. A replay after that adds nothing, and nor does a campaign that you give up sooner."
      </dd>
      <dt>"Keys"</dt>
      <dd><KeyHelp/></dd>
    </dl>
    <button class="big" on.click={on.close()}>"Got it"</button>
  </dialog.Dialog>
}

table small_print(favor: Favor) -> Str {
  :band         => "It still counts as a repeat for later cards."
  :hush_up      => "It goes stale and breaks ties as usual."
  :private_poll => "They include any hushed card. You can take it from week 2, and once seen it's spent."
}
