// The marker on a district during the campaign. It's also the button that plays a card there.
import ../rules/deck { Stunt }
import ../rules/force { Move, Play }
import ../rules/outlook { Outlook }
import ../state
import ../week
import ./art { StuntArt }
import ./favor_badge { FavorBadge, mention }
import ./map { Nameplate }

// The bars have room for this much support, until someone has more.
const least_scale = 32

pub view DistrictTag(outlook: Outlook) {
  live district = outlook.district
  live offer = week.held.map(card => {
    state.briefing.preview(Move { card, district: @district }, state.game.plan)
  })

  live largest = state.outlooks.flat_map(it => [it.yours, it.mayor_range().1]).max() else 0

  <button
    class="plain tag"
    id="tag-{@district.name}"
    class.open={week.held is not none}
    class.aimed={week.aimed_at == @district}
    aria-label={@district.title}
    aria-describedby="about-{@district.name}"
    on.click={week.lay_in(@district)}
  >
    <Nameplate district={@district}/>
    <Bars outlook={outlook} scale={max(@largest, least_scale)}/>
    <SoftSpot stunt={outlook.soft_spot}/>
    if @offer is some(play) { <Offer play={play}/> }
  </button>
  <span id="about-{@district.name}" hidden>{describe(outlook, @offer)}</span>
  <ul class="pile" id="pile-{@district.name}" aria-label="Your cards in {@district.title}">
    for play in outlook.plays key play.card.number { <li><SmallCard play={play}/></li> }
  </ul>
}

view Bars(outlook: Outlook, scale: Int) {
  fn percent(amount: Int) -> Int { amount * 100 / scale }

  <span class="bars">
    <span>"You"</span>
    <span class="track"><i class="yours" style.width="{percent(outlook.yours)}%"></i></span>
    <b class="your-total">{outlook.yours}</b>
    <span>"Mayor"</span>
    <span class="track">
      (least, most) = outlook.mayor_range()
      <i class="possible" style.width="{percent(most)}%"></i>
      <i class="certain" style.width="{percent(least)}%"></i>
    </span>
    <b class="polled">
      if outlook.exact is some(total) {
        "{total}"
      } else if outlook.polled is some(figure) {
        "≈{figure}"
      } else {
        "?"
      }
    </b>
  </span>
}

view SoftSpot(stunt: Stunt) {
  <span class="soft-spot tint-{stunt.name}" data-tip="Has a soft spot for {stunt.plural}">
    <StuntArt stunt={stunt}/>
    <span class="heart">"♥"</span>
  </span>
}

// What the card that's being held would be worth here.
view Offer(play: Play) {
  live reception = play.reception(state.briefing.soft_spots)

  <span class="offer" class.stale={@reception == :stale} class.loved={@reception == :loved}>
    <b>"+{play.force}"</b>
    match @reception {
      :stale => <small>" stale"</small>
      :loved => <small>" loved"</small>
      :plain => {}
    }
  </span>
}

// Your own cards are face down too, but each has a note of what it was worth.
view SmallCard(play: Play) {
  live about = "{play.card.stunt.noun} worth {play.force}{mention(play.favor)}"

  if play.week == state.briefing.week() {
    <button
      class="plain small-card new tint-{play.card.stunt.name}"
      aria-label="Take back the {@about}"
      on.click={week.take_back(play.card)}
    >
      <StuntArt stunt={play.card.stunt}/>
      {play.force}
      if play.favor is some(favor) { <FavorBadge favor={favor}/> }
    </button>
  } else {
    <span class="small-card" role="img" aria-label="A {@about}">
      <StuntArt stunt={play.card.stunt}/>
      {play.force}
      if play.favor is some(favor) { <FavorBadge favor={favor}/> }
    </span>
  }
}

// The marker in words, for a screen reader.
fn describe(outlook: Outlook, offer: Play?) -> Text {
  var words =
    "{outlook.district.seats} seats. Loves {outlook.soft_spot.plural}. You have {outlook.yours}."
  if outlook.exact is some(total) {
    words += " Your private poll gives the mayor exactly {total}."
  } else if outlook.polled is some(figure) {
    words += " The mayor polls about {figure}."
  }

  if offer is some(play) { words += " Your card would add {play.force}." }
  words
}
