// The island of St. Dither: its seven districts, their seats, and which of them touch.

// The districts are listed from the smallest to the largest, which is the order that they're
// counted in on election night.
pub table District | title: Str      | seats: Int {
  nubbin           | "The Nubbin"    | 2
  soggy            | "Soggy Bottom"  | 3
  gull             | "Gull's End"    | 4
  smug             | "Mount Smug"    | 5
  wallow           | "Nether Wallow" | 6
  crumpet          | "Old Crumpet"   | 7
  grumble          | "Port Grumble"  | 8
}

pub const district_count = 7
pub const total_seats = 35
pub const majority = 18

claim District.all.size == district_count
claim District.all.sum(district => district.seats) == total_seats

claim every a: District {
  every b: District { a == b or a.seats != b.seats }
}

// However the seats are split, exactly one side has a majority.
claim every seats in 0..=total_seats { (seats >= majority) != (total_seats - seats >= majority) }

pub table borders(a: District, b: District) -> Bool {
  :nubbin  | :crumpet                                 => true
  :soggy   | :wallow or :crumpet                      => true
  :gull    | :smug or :grumble                        => true
  :smug    | :gull or :wallow or :crumpet or :grumble => true
  :wallow  | :soggy or :smug or :crumpet or :grumble  => true
  :crumpet | :nubbin or :soggy or :smug or :wallow    => true
  :grumble | :gull or :smug or :wallow                => true
  _        | _                                        => false
}

claim every a: District {
  every b: District { borders(a, b) == borders(b, a) }
}

claim every district: District { not borders(district, district) }
