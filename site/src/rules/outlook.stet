// How the race looks to the player: their own exact totals, against the mayor's latest poll.
import ./briefing { Briefing }
import ./deck { Stunt }
import ./force { Move, Play, public_support, score, support }
import ./island { District }
import ./poll { is_fair, margin_of_error }

pub data Outlook {
  key district: District,
  soft_spot: Stunt,
  // These include the cards that have been laid out this week.
  plays: List<Play>,
  yours: Int,
  // This is none until the first poll.
  polled: Int?,
  // The mayor's true total, in the week of the private poll.
  exact: Int?,
}

pub fn outlooks(briefing: Briefing, plan: [Move]) -> List<Outlook> {
  // Your totals are exact, and all that you're told of the mayor is the latest poll, and
  // the private one in its week.
  spec yours = score(briefing.moves + plan, briefing.soft_spots)
  claim result.map(outlook => outlook.district) == District.all
  claim every outlook in result {
    outlook.yours == support(yours, outlook.district)
      and outlook.polled == briefing.polls.last()?.figure(:rival, outlook.district)
  }

  claim every outlook in result {
    if briefing.private_poll is some(poll) and poll.week == briefing.week() {
      outlook.exact == poll.total(outlook.district)
    } else {
      outlook.exact is none
    }
  }

  plays = score(briefing.moves + plan, briefing.soft_spots)
  District.all.map(district => Outlook {
    district,
    soft_spot: briefing.soft_spots.of(district),
    plays: plays.filter(play => play.district == district),
    yours: support(plays, district),
    polled: briefing.polls.last()?.figure(:rival, district),
    exact: briefing.fresh_private_poll()?.total(district),
  })
}

// The least and the most that the mayor could have had when the poll was taken. The newspaper's
// figure says nothing of a hushed card.
pub fn Outlook.mayor_range(self) -> (Int, Int) {
  if @exact is some(total) { return (total, total) }
  figure = @polled else return (0, 0)
  (max(figure - margin_of_error, 0), figure + margin_of_error)
}

// How it would look to someone who didn't know of your hushed card.
pub fn Outlook.in_public(self) -> Outlook {
  Outlook { ..self, yours: public_support(@plays, @district) }
}

pub type Lean = ahead | unsure | behind

// A lead counts only if it's too large for the poll's error to explain.
pub fn Outlook.lean(self) -> Lean {
  (least, most) = @mayor_range()
  if @yours > most { :ahead } else if @yours < least { :behind } else { :unsure }
}

pub fn seats_leaning(outlooks: [Outlook], lean: Lean) -> Int {
  outlooks.filter(outlook => outlook.lean() == lean).sum(outlook => outlook.district.seats)
}

// A fair poll never misleads you into thinking that you were ahead, or behind. This holds of any
// outlook, such as the exit poll's `in_public` ones, which `the_map_is_true` leaves out.
pub proof fn leans_are_true(outlook: Outlook, figure: Int, truth: Int) {
  require outlook.polled == figure and truth >= 0 and is_fair(figure, truth)
  require outlook.exact is none or outlook.exact == truth
  claim if outlook.lean() == :ahead { outlook.yours > truth }
  claim if outlook.lean() == :behind { outlook.yours < truth }
}
