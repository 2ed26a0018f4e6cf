// A river's progress board, from which its team reports.
import fields
import time { Date }
import extra/data_table
import widgets/relative_time { RelativeTime }
import ../../src/board { BoardRow }
import ./entry_dialog { EntryButton, EntryDialog }
import ./figures { StandingBadge, Totals, describe_group, short_date }
import ./layout { Shell }
import ./outbox
import ./river_chart { RiverChart }
import ./river_header { RiverHeader }

view BoardScreen(id: Text) at "/rivers/{id}/board" in Shell {
  live shown = await Server.board.get(id)
  var open_id: Text? = none

  <RiverHeader id={id} trip={@shown.trip} is_sample={@shown.is_sample} current={:board}/>
  <Totals rows={@shown.rows}/>
  if not @shown.rows.is_empty() {
    <RiverChart rows={@shown.rows} port={@shown.trip.port} on.open={@open_id = value}/>
  }
  <SettlementTable rows={@shown.rows} today={@shown.today} on.open={@open_id = value}/>
  if @shown.rows.first_where(row => row.id == @open_id) is some(row) {
    <EntryDialog
      key={row.id}
      river_id={id}
      row={row}
      today={@shown.today}
      on.close={@open_id = none}
    />
  }
}

// What the table sorts, searches and filters by.
data Line {
  id: Text,
  name: Text,
  note: Text,
  km: Int,
  status: Text,
  households: Int,
  counted: Int?,
  absent: Int?,
  home_on: Date?,  // of the first group
  reported_at: Moment?,
}

Line is fields.Fields

fn line_for(row: BoardRow) -> Line {
  Line {
    id: row.id,
    name: row.place.name,
    note: row.tally?.note else "",
    km: row.place.km,
    status: row.standing.label,
    households: row.place.households,
    counted: row.tally.map(_ => row.progress.counted),
    absent: row.tally.map(_ => row.progress.absent),
    home_on: if row.progress.absent > 0 { row.tally?.groups.first()?.home_on } else { none },
    reported_at: row.reported?.at,
  }
}

view SettlementTable(rows: List<BoardRow>, today: Date, on.open: Text) {
  live lines = rows.map(line_for)
  live columns = [
    data_table.column("name", "Settlement", cell_class: "wrap", also_shows: ["note"]),
    data_table.column("km", "Km"),
    data_table.column("status", "Status", filter: true),
    data_table.column("households", "Households"),
    data_table.column("counted", "Counted"),
    data_table.column("absent", "Absent"),
    data_table.column("home_on", "Expected home"),
    data_table.column("reported_at", "Reported", cell_class: "wide-only"),
    data_table.actions_column("Report", width: 128),
  ]
  live table = data_table.table(@lines, line => line.id, @columns, default_sort: "km")

  <data_table.DataTable
    table={@table}
    label="Settlements"
    empty="A supervisor has yet to list this river's settlements."
  >
    view cell(line, field) {
      row = rows.first_where(it => it.id == line.id) else return
      match field {
        "name" => {
          <strong>{line.name}</strong>
          if not line.note.is_blank() { <small class="note">{line.note}</small> }
        }
        "status" if outbox.has_waiting(row) => <span class="badge">"Waiting to send"</span>
        "status" if outbox.is_sent_but_not_on_board(row) => <span class="badge">"Sent"</span>
        "status" => <StandingBadge standing={row.standing}/>
        "home_on" => if row.progress.absent > 0 { <ExpectedHome row={row}/> }
        "reported_at" => if row.reported is some(reported) {
          <RelativeTime at={reported.at} is_past={true}/>
          <small class="note">{reported.name}</small>
        }
        "actions" => <EntryButton row={row} today={today} on.click={on.open(row.id)}/>
        else => "{@table.cell_text(line, field)}"
      }
    }
  </data_table.DataTable>
}

view ExpectedHome(row: BoardRow) {
  tally = row.tally else return

  if tally.groups is [only] {
    "{only.home_on.map(short_date) else "Not known"}"
  } else {
    <ul class="groups">
      for i, group in tally.groups key i { <li>{describe_group(group)}</li> }
      // A visit doesn't say which groups it found, so they no longer add up to the absent.
      if row.found is not none { <li class="muted">"before the second visit"</li> }
    </ul>
  }
}
