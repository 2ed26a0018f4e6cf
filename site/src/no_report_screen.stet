// Every river's settlements that have no report at all.
import fields
import extra/data_table
import widgets/relative_time { RelativeTime }
import ../../share/progress { Standing }
import ../../src/board { Board }
import ./figures { StandingBadge }
import ./layout { Shell }
import ./samples

data Line {
  id: Text,
  name: Text,
  river: Text,
  river_id: Text,
  km: Int,
  households: Int,
  standing: Standing,
  last_heard_at: Moment?,
}

Line is fields.Fields

fn lines_for(shown: Board) -> List<Line> {
  shown.rows.filter(row => row.standing.has_no_report()).map(row => Line {
    id: row.id,
    name: row.place.name,
    river: samples.river_name(shown.trip, shown.is_sample),
    river_id: shown.id,
    km: row.place.km,
    households: row.place.households,
    standing: row.standing,
    last_heard_at: shown.last_heard_at,
  })
}

view NoReportScreen() at "/no-report" in Shell {
  live boards = await Server.board.all()
  live lines = samples.counted(@boards).flat_map(lines_for)
  live passed = @lines.count(line => line.standing is :passed_over)
  live columns = [
    data_table.column("name", "Settlement"),
    data_table.column("river", "River", filter: true),
    data_table.column("standing", "Status"),
    data_table.column("km", "Km"),
    data_table.column("households", "Households"),
    data_table.column("last_heard_at", "Team last heard from"),
  ]
  live table =
    data_table.table(@lines, line => line.id, @columns, default_sort: "standing,river,km")

  <title>"No report"</title>
  <header>
    <hgroup>
      <h1>"Settlements with no report"</h1>
      <p>"{@lines.size} in all. Boats have already gone past {@passed} of them."</p>
    </hgroup>
  </header>
  <data_table.DataTable
    table={@table}
    label="Settlements with no report"
    empty="Every settlement has a report."
  >
    view cell(line, field) {
      match field {
        "name" => <a class="row-link" href="/rivers/{line.river_id}/board">{line.name}</a>
        "standing" => <StandingBadge standing={line.standing}/>
        "last_heard_at" => if line.last_heard_at is some(at) {
          <RelativeTime at={at} is_past={true}/>
        } else {
          "Never"
        }
        else => "{@table.cell_text(line, field)}"
      }
    }
  </data_table.DataTable>
}
