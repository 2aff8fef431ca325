// The favors that a candidate can call in.

pub table Favor | title: Str     | noun: Str {
  band          | "Brass band"   | "brass band"
  hush_up       | "Hush-up"      | "hush-up"
  private_poll  | "Private poll" | "private poll"
}

// The two that go on a card.
pub type CardFavor = Favor where it != :private_poll
pub const card_favors: List<CardFavor> = [:band, :hush_up]
