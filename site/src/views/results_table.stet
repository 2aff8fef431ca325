// Every district's result, with all the cards that were played there.
import fields
import extra/data_table
import ../rules/contest { Contest }
import ../rules/force { Play }
import ../rules/sides { Side }
import ./art { StuntArt }
import ./favor_badge { FavorBadge, mention }

data ResultRow { position: Int, district: Text, seats: Text, winner: Text }
ResultRow is fields.Fields

fn result_row(contest: Contest) -> ResultRow {
  verdict = contest.verdict()
  winner = if verdict.winner == :you { "You" } else { "Mayor" }
  ResultRow {
    position: Int(contest.district),
    district: contest.district.title,
    seats: "{contest.district.seats}",
    winner: if verdict.reason == :more_force { winner } else { "{winner}, on a tie" },
  }
}

pub view ResultsTable(count: List<Contest>) {
  live rows = count.reversed().map(result_row)
  live columns = [
    data_table.column("district", "District", sortable: false),
    data_table.column("seats", "Seats", sortable: false),
    data_table.column("you", "You", has_data: false),
    data_table.column("mayor", "Mayor", has_data: false),
    data_table.column("winner", "Won by", sortable: false),
  ]
  live table = data_table.table(@rows, row => row.district, @columns)

  <data_table.Table table={@table} label="Results by district" class="results">
    view cell(row, field) {
      contest = count[row.position]
      match field {
        "you" => <Cards contest={contest} side={:you}/>
        "mayor" => <Cards contest={contest} side={:rival}/>
        "winner" => <b class="winner side-{contest.winner().name}">{row.winner}</b>
        else => "{@table.cell_text(row, field)}"
      }
    }
  </data_table.Table>
}

view Cards(contest: Contest, side: Side) {
  <span class="cards side-{side.name}">
    <b class="sum">{contest.total(side)}</b>
    for play in contest.plays.of(side) key play.card.number {
      <span>
        <Token play={play} is_wasted={contest.fate(side, play) != :needed}/>
        <small class="when" aria-hidden="true">"wk {play.week}"</small>
      </span>
    }
  </span>
}

view Token(play: Play, is_wasted: Bool) {
  live about = "Week {play.week} {play.card.stunt.noun}, worth {play.force}{mention(play.favor)}"
  live label = if is_wasted { "{@about}, wasted" } else { @about }

  <span
    class="token tint-{play.card.stunt.name}"
    class.wasted={is_wasted}
    role="img"
    tabindex="0"
    aria-label={@label}
    data-tip={@label}
  >
    <StuntArt stunt={play.card.stunt}/>
    {play.force}
    if play.favor is some(favor) { <FavorBadge favor={favor}/> }
  </span>
}
