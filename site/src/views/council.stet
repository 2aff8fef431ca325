// The results so far, as the seats of the council chamber and as a map.
import math { pi }
import ../rules/contest { Contest, seats }
import ../rules/island { majority, total_seats }
import ./map { IslandMap, Nameplate }

data Seat { angle: F64, radius: F64 }

// The seats are in three curved rows, and are listed from left to right.
const chamber: List<Seat> =
  (row(9, 52.0) + row(12, 72.0) + row(14, 92.0)).sorted_by(seat => seat.angle)

fn row(size: Int, radius: F64) -> List<Seat> {
  List.filled_by(size, i => Seat { angle: pi * F64(i) / F64(size - 1), radius })
}

// Your seats fill from the left, and the mayor's from the right.
pub view Council(declared: List<Contest>) {
  live yours = seats(declared, :you)
  live theirs = seats(declared, :rival)

  <figure class="council">
    <svg viewBox="-102 -102 204 112" aria-hidden="true">
      for i, seat in chamber key i {
        <circle
          class="seat"
          class.yours={i < @yours}
          class.theirs={i >= total_seats - @theirs}
          cx={(-seat.radius * seat.angle.cos()).to_fixed(1)}
          cy={(-seat.radius * seat.angle.sin()).to_fixed(1)}
          r="8.2"
        />
      }
      <text class="goal" y="-10">{majority}</text>
      <text y="4">"to win"</text>
    </svg>
    <figcaption>
      <span class="your-seats">"You " <b>{@yours}</b></span>
      <span class="their-seats">"Mayor " <b>{@theirs}</b></span>
    </figcaption>
  </figure>
}

pub view ResultMap(declared: List<Contest>) {
  <div class="result-map">
    <IslandMap winners={Map.of(declared, contest => (contest.district, contest.winner()))}>
      view marker(district) { <Nameplate district={district}/> }
    </IslandMap>
  </div>
}
