// The two sides of a card. Both are sized in ems, by whatever they're drawn in.
import ../rules/deck { Card }
import ../rules/sides { Side }
import ./art { StuntArt }

// Once a card has been played, `force` is what it turned out to be worth.
pub view CardFace(card: Card, force: Int? = none) {
  <span class="playing-card face tint-{card.stunt.name}">
    <b class="strength">{force else card.stunt.force}</b>
    <span class="picture"><StuntArt stunt={card.stunt}/></span>
    <span class="title">{card.stunt.title}</span>
    <span class="caption">{caption(card)}</span>
  </span>
}

// A card that's still in the deck belongs to neither side.
pub view CardBack(side: Side?) {
  <span class="playing-card back" class.back-you={side == :you} class.back-rival={side == :rival}>
    <span class="rosette">"★"</span>
  </span>
}

// There are as many captions as a candidate has cards, so nobody kisses the same baby twice.
fn caption(card: Card) -> Text {
  captions = match card.stunt {
    :handshake => hands
    :pie => pies
    :baby => babies
  }

  captions[card.number % captions.size]
}

const hands: List<Text> = [
  "The vicar", "A wet fisherman", "The postmistress", "A firm farmer", "The ferryman", "Both twins",
  "A lost tourist", "The dentist", "A sticky child", "The brass band", "A scarecrow",
  "The bus queue", "The beekeeper", "A retired spy", "The night shift", "A polite dog",
  "Your own agent",
]

const pies: List<Text> = [
  "Rhubarb", "Eel and onion", "Gooseberry", "Mostly mutton", "Humble", "Damson", "Stargazy",
  "Turnip surprise", "Treacle", "Four and twenty", "Kelp crumble", "Store-bought", "Pork barrel",
  "Quince", "Cold cod", "Blackberry", "In the sky",
]

const babies: List<Text> = [
  "Little Agnes", "Wee Horace", "Damp Dorothy", "Baby Mungo", "Loud Mabel", "Tiny Norbert",
  "Stern Edith", "Sleepy Otto", "Bitey Beatrix", "Big Clement", "Jammy Ivy", "Bald Percy",
  "Wary Winifred", "Young Ambrose", "Hiccuping Hattie", "Solemn Silas", "Undecided Una",
]
