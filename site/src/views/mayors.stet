// The three mayors as people. How each one plays is in the rules.
import ../rules/favor { Favor }
import ../rules/rival { Mayor }

pub table full_name(mayor: Mayor) -> Str {
  :plumb => "Barnaby Plumb"
  :crake => "Odette Crake"
  :vane  => "Cornelius Vane"
}

pub table difficulty(mayor: Mayor) -> Str {
  :plumb => "Easy"
  :crake => "Medium"
  :vane  => "Hard"
}

pub table reputation(mayor: Mayor) -> Str {
  :plumb => "Thinks that everyone loves the same pie, every week."
  :crake => "Knows every district's soft spot, and acts on hunches."
  :vane  => "Counts every seat, and saves his babies till last."
}

pub fn favors_owed(mayor: Mayor) -> Text {
  favors = Favor.all.filter(favor => mayor.has(favor)).map(favor => "the {favor.noun}")
  if favors.is_empty() { "Has no favors." } else { "Has {favors.join(" and ")}." }
}

// This goes by who the mayor is alone, so that it gives away nothing of when a card is hushed.
pub fn hush_warning(mayor: Mayor) -> Text? {
  if not mayor.has(:hush_up) { return none }
  "{full_name(mayor)} can hush up a card. Calls made from this poll are true only of what it can see."
}

pub table last_word(mayor: Mayor, is_beaten: Bool) -> Str {
  :plumb | true  => "Was that today? Well, well. May I keep the hat?"
  :plumb | false => "Again? How nice. I put it all down to the pie."
  :crake | true  => "You'll find the drains in the top drawer. Good luck."
  :crake | false => "A spirited effort. Do come to my next ribbon cutting."
  :vane  | true  => "I have checked the sums twice. It is most irregular."
  :vane  | false => "It was settled weeks ago. You were merely the last to hear."
}

pub view Portrait(mayor: Mayor) {
  <svg class="portrait" viewBox="0 0 100 100" aria-hidden="true">
    <path class="robe" d="M8 104 q2 -28 42 -30 q40 2 42 30 Z"/>
    <path class="chain" d="M28 81 q22 26 44 0"/>
    match mayor {
      :plumb => <Plumb/>
      :crake => <Crake/>
      :vane => <Vane/>
    }
  </svg>
}

view Plumb() {
  <ellipse class="ruddy" cx="50" cy="56" rx="27" ry="26"/>
  <path class="hat" d="M12 38 q14 -4 20 -18 q18 -14 36 0 q6 14 20 18 q-38 6 -76 0 Z"/>
  <circle class="gold" cx="50" cy="26" r="5"/>
  <path d="M35 51 q4 -4 8 0 M57 51 q4 -4 8 0"/>
  <path class="white" d="M50 62 q-16 -5 -25 9 q16 6 25 -3 q9 9 25 3 q-9 -14 -25 -9 Z"/>
  <circle class="nose" cx="50" cy="59" r="5.5"/>
}

view Crake() {
  <circle class="silver" cx="50" cy="17" r="12"/>
  <ellipse class="silver" cx="50" cy="46" rx="28" ry="25"/>
  <path class="brown" d="M28 48 q14 -3 22 -14 q8 11 22 14 q2 32 -22 33 q-24 -1 -22 -33 Z"/>
  <path
    class="lens"
    d="M28 48 l19 3 q0 9 -8 9 q-9 0 -11 -12 Z M72 48 l-19 3 q0 9 8 9 q9 0 11 -12 Z"
  />
  <path d="M47 52 h6 M40 54 v1 M60 54 v1"/>
  <path class="lips" d="M41 68 q9 3 18 -1 q-8 11 -18 1 Z"/>
  <path
    class="gold"
    d="M24 65 a3 3 0 1 0 6 0 a3 3 0 1 0 -6 0 M70 65 a3 3 0 1 0 6 0 a3 3 0 1 0 -6 0"
  />
}

view Vane() {
  <path class="pale" d="M30 36 h40 q2 30 -8 40 l-12 9 l-12 -9 q-10 -10 -8 -40 Z"/>
  <path class="hat" d="M32 32 l-3 -26 h42 l-3 26 h12 v6 h-60 v-6 Z"/>
  <path class="lips" d="M31.5 25 h37 l-0.5 6 h-36 Z"/>
  <circle class="lens" cx="59" cy="52" r="7"/>
  <path d="M35 45 l11 4 M41 53 v1 M59 52 v1 M50 54 l-3 9 h5 M43 72 q8 3 14 -3 M66 54 q8 12 5 24"/>
}
