// The two sides of a card. Both are sized in ems, by whatever they're drawn in.
import ../rules/deck { Card, deck_size }
import ../rules/sides { Side }
import ./art { StuntArt }

// Once a card has been played, `force` is what it turned out to be worth.
pub view CardFace(card: Card, force: Int? = none) {
  <span class="playing-card face tint-{card.stunt.name}">
    <b class="strength">{force else card.stunt.force}</b>
    <span class="picture"><StuntArt stunt={card.stunt}/></span>
    <span class="title">{card.stunt.title}</span>
    <span class="caption">{caption(card)}</span>
  </span>
}

// A card that's still in the deck belongs to neither side.
pub view CardBack(side: Side?) {
  <span class="playing-card back" class.back-you={side == :you} class.back-rival={side == :rival}>
    <span class="rosette">"★"</span>
  </span>
}

// Each stunt has a caption for every place in the deck, so no two cards share one. Handing out
// fewer in turn would let the gaps give away what the mayor had drawn.
fn caption(card: Card) -> Text {
  captions = match card.stunt {
    :handshake => hands
    :pie => pies
    :baby => babies
  }

  captions[card.number]
}

claim hands.size == deck_size and pies.size == deck_size and babies.size == deck_size

const hands: List<Text> = [
  "The vicar", "A wet fisherman", "The postmistress", "A firm farmer", "The ferryman", "Both twins",
  "A lost tourist", "The dentist", "A sticky child", "The bell ringer", "A scarecrow",
  "The bus queue", "The beekeeper", "A retired spy", "The night shift", "A polite dog",
  "Your own agent", "The coastguard", "A floury baker", "The town crier", "A shy hermit",
  "The undertaker", "A chimney sweep", "The librarian", "A cross angler", "The darts team",
  "A passing nun", "The milkman", "A tax inspector", "The lamplighter", "A live lobster",
  "The blacksmith", "An old flame", "A coat stand",
]

const pies: List<Text> = [
  "Rhubarb", "Eel and onion", "Gooseberry", "Mostly mutton", "Humble", "Damson", "Stargazy",
  "Turnip surprise", "Treacle", "Four and twenty", "Kelp crumble", "Store-bought", "Pork barrel",
  "Quince", "Cold cod", "Blackberry", "In the sky", "Steak and ale", "Lemon meringue", "Whelk",
  "Shepherd's", "Crab apple", "Leek and limpet", "Custard", "Last year's", "Mince", "Pigeon",
  "Greengage", "All crust", "Nettle", "Half-baked", "Sour cherry", "Mystery meat", "Pumpkin",
]

const babies: List<Text> = [
  "Little Agnes", "Wee Horace", "Damp Dorothy", "Baby Mungo", "Loud Mabel", "Tiny Norbert",
  "Stern Edith", "Sleepy Otto", "Bitey Beatrix", "Big Clement", "Jammy Ivy", "Bald Percy",
  "Wary Winifred", "Young Ambrose", "Hiccuping Hattie", "Solemn Silas", "Undecided Una",
  "Grumpy Gus", "Dribbly Dot", "Round Rupert", "Fierce Fenella", "Windy Wilf", "Bonny Bertha",
  "Teething Ted", "Giggly Gwen", "Soggy Cedric", "Pensive Pearl", "Wriggly Reg", "Cross Cordelia",
  "Milky Monty", "Noble Nell", "Burping Basil", "Shy Sybil", "Kicking Kit",
]
