// All that either candidate learns about the other: the newspaper's weekly poll, which never sees a
// hushed card, and the challenger's private one, which does.
import json { Json }
import random
import ./force { Play, public_support }
import ./island { District, district_count }
import ./sides { Both, Side }

pub const margin_of_error = 5

pub type Poll { figures: Both<List<Int>> }
  claim @figures.you.size == district_count and @figures.rival.size == district_count

pub Poll is Json

pub fn Poll.figure(self, side: Side, district: District) -> Int { @figures.of(side)[Int(district)] }

pub fn Poll.take(plays: Both<List<Play>>, edit rng: random.Rng) -> Poll {
  claim every side: Side {
    every district: District {
      is_fair(result.figure(side, district), public_support(plays.of(side), district))
    }
  }

  Poll { figures: Both { you: survey(plays.you, edit rng), rival: survey(plays.rival, edit rng) } }
}

// Support is never below zero, so neither is a figure.
pub spec fn is_fair(figure: Int, truth: Int) -> Bool {
  figure >= 0 and truth - 5 <= figure <= max(truth, 0) + 5
}

pub spec fn Poll.is_fair_to(self, side: Side, plays: [Play]) -> Bool {
  every district in District.all {
    is_fair(@figure(side, district), public_support(plays, district))
  }
}

fn survey(plays: [Play], edit rng: random.Rng) -> List<Int> {
  claim result.size == district_count
  claim every i, figure in result { is_fair(figure, public_support(plays, District.all[i])) }

  var figures = List<Int>()
  for district in District.all {
    error = rng.between(-margin_of_error, margin_of_error)
    figures.push(max(public_support(plays, district) + error, 0))
  }

  figures
}

pub fn Poll.new(take figures: Both<List<Int>>) -> Poll {
  require figures.you.size == district_count and figures.rival.size == district_count

  Poll { figures }
}

// The mayor's exact totals at the end of the week before the one that it was taken in.
pub data PrivatePoll { week: Int, totals: List<Int> }

pub fn PrivatePoll.total(self, district: District) -> Int { @totals[Int(district)] }
