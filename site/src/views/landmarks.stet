// A little drawing for each district.
import ../rules/island { District }

pub view Landmark(district: District) {
  <svg class="landmark" viewBox="0 0 120 50" aria-hidden="true">
    match district {
      :nubbin => <Puffin/>
      :soggy => <Marsh/>
      :gull => <Lighthouse/>
      :smug => <Mountain/>
      :wallow => <Farm/>
      :crumpet => <OldTown/>
      :grumble => <Docks/>
    }
  </svg>
}

view Puffin() {
  <path class="stone" d="M26 52 q2 -16 18 -14 q16 -6 30 0 q16 -2 20 14 Z"/>
  <path class="ink" d="M46 36 q4 -12 7 -20 a9 9 0 1 1 16 3 q3 17 -9 18 Z"/>
  <path
    class="white"
    d="M59 36 q-2 -10 3 -15 l7 -2 q3 15 -10 17 M57 12 a6 6 0 1 0 12 0 a6 6 0 1 0 -12 0"
  />
  <path class="red" d="M68 7 q9 2 10 7 q-4 4 -10 4 Z"/>
  <path d="M63.5 11 v1"/>
}

view Marsh() {
  <path class="water" d="M12 52 q4 -14 46 -13 q44 -2 50 13 Z"/>
  <path d="M24 44 v-28 M32 44 q0 -16 4 -24 M96 44 v-24 M18 44 q0 -10 -5 -15 M101 45 q1 -9 6 -13"/>
  <path class="brown" d="M21.5 10 h5 v12 h-5 Z M93.5 14 h5 v12 h-5 Z"/>
  <path class="gold" d="M48 31 q8 5 15 2 a7 7 0 1 1 9 0 q3 11 -11 11 q-12 0 -13 -13"/>
  <path class="red" d="M74 25 l7 2 l-7 3 Z"/>
}

view Lighthouse() {
  <path class="beam" d="M60 11 l-44 -9 v18 Z"/>
  <path class="white" d="M49 52 l5 -36 h12 l5 36 Z"/>
  <path
    class="red"
    d="M52.8 25 h14.4 l1.2 9 h-16.8 Z M50.4 42 h19.2 l1.4 10 h-22 Z M52 8 l8 -7 l8 7 Z"
  />
  <path class="gold" d="M55 8 h10 v8 h-10 Z"/>
  <path d="M51 16 h18 M80 20 q5 -6 8 0 q3 -6 8 0 M94 34 q4 -5 6 0 q2 -5 6 0"/>
}

view Mountain() {
  <path class="stone" d="M62 52 l24 -32 l26 32 Z M10 52 l18 -24 l18 24 Z"/>
  <path class="stone" d="M22 52 l34 -50 l36 50 Z"/>
  <path class="white" d="M56 2 l13 18 l-7 -3 l-5 6 l-6 -6 l-7 3 Z"/>
  <path d="M47 31 h5 M60 31 h5 M51 39 q8 4 13 -3"/>
}

view Farm() {
  <path class="red" d="M20 52 v-26 l7 -12 l13 -6 l13 6 l7 12 v26 Z"/>
  <path class="white" d="M31 52 v-20 h18 v20 Z M31 32 l18 20 M49 32 l-18 20"/>
  <path
    class="pink"
    d="M74 52 v-7 q-6 -16 12 -16 q8 0 11 2 l3 -5 l2 9 h5 v7 q-4 3 -8 4 v6 h-5 v-5 h-14 v5 Z"
  />
  <path d="M98 36 v1 M73 36 q-6 0 -4 -5"/>
}

view OldTown() {
  <path class="white" d="M16 52 v-18 h28 v18 Z M76 52 v-20 h28 v20 Z"/>
  <path class="red" d="M12 34 l8 -12 h20 l8 12 Z M72 32 l18 -15 l18 15 Z"/>
  <path class="gold" d="M49 52 v-34 h22 v34 Z"/>
  <path class="water" d="M46 18 l14 -17 l14 17 Z"/>
  <circle class="white" cx="60" cy="29" r="6"/>
  <path d="M60 26 v3 h3 M24 40 v4 M36 40 v4 M85 38 v4 M95 38 v4"/>
}

view Docks() {
  <path d="M24 52 v-44 l30 2 l-30 10 M50 10 v12 M24 8 l-10 8 h10"/>
  <path class="gold" d="M44 22 h12 v9 h-12 Z"/>
  <path class="water" d="M84 26 v-12 h9 v12 Z"/>
  <path class="white" d="M72 38 v-13 h27 v13 Z M89 8 a4 4 0 0 1 6 -5 a5 5 0 1 1 4 7 Z"/>
  <path class="red" d="M46 37 h66 l-9 15 h-48 Z"/>
  <path d="M79 31 h1 M86 31 h1 M92 31 h1"/>
}
