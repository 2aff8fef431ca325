// The private poll's figures, which can be read for the rest of the game once it's been taken.
import ../rules/island { District }
import ../state

pub view PrivatePollSlip() {
  if state.briefing.private_poll is some(poll) {
    <figure class="slip">
      <figcaption>
        <b>"Your private poll, week {poll.week}. "</b>
        "The mayor's exact totals at the end of week {poll.week - 1}."
      </figcaption>
      <ul>
        for district in District.all.reversed() {
          <li>"{district.title} " <b>{poll.total(district)}</b></li>
        }
      </ul>
    </figure>
  }
}
