// How each favor looks, and what it's said to do.
import icons { Icon }
import ../rules/favor { CardFavor, Favor }

pub view FavorBadge(favor: Favor) {
  <span class="favor-badge badge-{favor.name}" aria-hidden="true">
    match favor {
      :band => <Icon name={icons.music}/>
      :hush_up => <Icon name={icons.eye_off}/>
      :private_poll => <Icon name={icons.search}/>
    }
  </span>
}

pub table effect(favor: Favor) -> Str {
  :band         => "A card laid this week loses nothing to staleness."
  :hush_up      => "A card laid this week counts in full, but the newspaper's polls never include it."
  :private_poll => "See the mayor's exact totals at the end of last week."
}

// What to add to a card's description.
pub table mention(favor: CardFavor?) -> Str {
  some(:band)    => ", with the brass band"
  some(:hush_up) => ", hushed up"
  else           => ""
}
