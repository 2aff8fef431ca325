// Lemmas about adding up seats, and about leaving cards out of a contest.
part of contest

proof fn seats_are_shared(all: [Contest]) {
  claim seats(all, :you) + seats(all, :rival) == all.sum(contest => contest.district.seats)

  if all.size > 0 { seats_are_shared(all[1..]) }
}

// Every card is worth something, so leaving one out never turns a loss into a win.
proof fn fewer_cards_still_lose(
  contest: Contest,
  side: Side,
  kept: List<Play>,
  play: Play,
  spare: Play,
) {
  claim if contest.loses_without(play, side, kept) {
    contest.loses_without(play, side, kept.filter(other => other != spare))
  }

  filters_commute(kept, play, spare)
  leaving_out_costs(kept.filter(other => other != play), spare)
}

proof fn filters_commute(plays: [Play], a: Play, b: Play) {
  claim identical(
    plays.filter(it => it != a).filter(it => it != b),
    plays.filter(it => it != b).filter(it => it != a),
  )
}

proof fn leaving_out_costs(plays: [Play], spare: Play) {
  spec rest = plays.filter(it => it != spare)
  claim identical(rest, plays) or rest.sum(it => it.force) < plays.sum(it => it.force)
}
