// The map of the island. Each screen says what to stand on each district.
import ../rules/island { District }
import ../rules/sides { Side }
import ./geography
import ./landmarks { Landmark }

pub view IslandMap(
  marker: view(District),
  winners: Map<District, Side> = Map(),
  is_upright_on_phones: Bool = false,
  on.choose: District,
) {
  <div class="map" class.upright={is_upright_on_phones}>
    <svg class="chart" viewBox="0 0 1000 600" preserveAspectRatio="none" aria-hidden="true">
      <Sea/>
      for district in District.all { <path class="shallows" d={geography.outline(district)}/> }
      for district in District.all { <path class="beach" d={geography.outline(district)}/> }
      for district in District.all {
        <path
          class="land land-{district.name}"
          class.won-you={winners.get(district) == Side.you}
          class.won-rival={winners.get(district) == Side.rival}
          d={geography.outline(district)}
          data-district={district.name}
          role="presentation"
          on.click={on.choose(district)}
        />
      }
    </svg>
    for district in District.all {
      (x, y) = geography.center(district)
      <div
        class="marker"
        data-district={district.name}
        style.--x="{F64(x) / 10.0}%"
        style.--y="{F64(y) / 6.0}%"
      >
        <Landmark district={district}/>
        marker(district)
      </div>
    }
  </div>
}

view Sea() {
  <g class="sea-life">
    <path
      class="ripples"
      d="M14 400 q8 -8 16 0 t16 0 M30 560 q8 -8 16 0 t16 0 M950 320 q8 -8 16 0 t16 0 M735 18 q8 -8 16 0 t16 0"
    />
    <g transform="translate(46 470)">
      <path class="sail" d="M0 6 v-40 l22 40 Z M-5 6 v-30 l-16 30 Z"/>
      <path class="hull" d="M-24 11 h50 l-9 12 h-33 Z"/>
    </g>
    <g transform="translate(940 570)">
      <path
        class="whale"
        d="M-34 8 q0 -28 26 -28 q18 0 28 20 q8 0 8 -12 l-7 -8 l10 2 l8 -5 l-3 12 q0 16 -10 19 Z"
      />
      <path
        class="ripples"
        d="M-44 9 q8 -6 16 0 t16 0 t16 0 t16 0 t16 0 M-12 -26 q0 -12 -9 -13 M-12 -26 q0 -12 9 -13"
      />
      <circle cx="-20" cy="-4" r="2"/>
    </g>
  </g>
}

// A district's name and its seats, as the top line of its marker.
pub view Nameplate(district: District) {
  <span class="nameplate">
    <b class="seats">{district.seats}</b>
    <span class="name">{district.title}</span>
  </span>
}
