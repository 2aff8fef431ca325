// The picture for each stunt.
import ../rules/deck { Stunt }

pub view StuntArt(stunt: Stunt) {
  <svg class="art" viewBox="0 0 100 100" aria-hidden="true">
    match stunt {
      :handshake => <Handshake/>
      :pie => <Pie/>
      :baby => <Baby/>
    }
  </svg>
}

view Handshake() {
  <path d="M50 8 v10 M30 13 l5 9 M70 13 l-5 9"/>
  <path class="tan" d="M82 38 l-22 -5 l-22 3 l-6 30 l24 12 l28 -16 Z"/>
  <path
    class="skin"
    d="M18 38 l20 -3 l14 6 l22 22 q2 7 -6 7 q1 8 -8 7 q0 8 -8 6 q-3 6 -9 2 l-27 -23 Z"
  />
  <path d="M68 70 l-10 -10 M60 77 l-9 -9 M52 83 l-8 -8"/>
  <path class="tan" d="M64 34 q-10 -4 -17 0 l-13 13 q1 9 10 6 l11 -8 l8 2"/>
  <path class="blue" d="M8 28 l16 6 l-7 33 l-15 -4 Z"/>
  <path class="green" d="M92 28 l-16 6 l7 33 l15 -4 Z"/>
}

view Pie() {
  <path d="M34 24 q-6 -6 0 -10 t0 -9 M52 20 q-6 -5 0 -9 t0 -8 M69 25 q-6 -6 0 -10 t0 -9"/>
  <path class="blue" d="M10 62 l9 24 h62 l9 -24 Z"/>
  <path d="M30 70 l3 15 M50 70 v15 M70 70 l-3 15"/>
  <path class="crust" d="M11 58 q8 -28 39 -28 t39 28 Z"/>
  <path
    class="jam"
    d="M34 41 q-8 6 -5 10 q6 0 5 -10 M50 38 q-5 9 0 12 q5 -3 0 -12 M66 41 q8 6 5 10 q-6 0 -5 -10"
  />
  <path
    class="pastry"
    d="M10 56 h80 a6 6 0 1 1 -5 9 q-7 8 -14 0 q-7 8 -14 0 q-7 8 -14 0 q-7 8 -14 0 q-7 8 -14 0 a6 6 0 1 1 -5 -9"
  />
}

view Baby() {
  <circle class="bonnet" cx="50" cy="50" r="43"/>
  <path class="skin" d="M22 48 a8 8 0 1 0 0 16 M78 48 a8 8 0 1 1 0 16"/>
  <ellipse class="skin" cx="50" cy="55" rx="31" ry="30"/>
  <path d="M50 25 q-10 8 -2 12 q7 1 5 -6"/>
  <path class="eyes" d="M38 51 v2 M62 51 v2"/>
  <circle class="blush" cx="31" cy="64" r="6"/>
  <path class="kiss" d="M59 67 q3 -10 8 -7 q3 -5 11 1 q-5 12 -19 6 M62 66 l13 -4"/>
  <path d="M44 71 q5 5 10 0"/>
  <path class="jam" d="M50 89 l-15 -5 v13 Z M50 89 l15 -5 v13 Z"/>
}
