// The words and the small parts that show how far the census has come.
import locale
import time { Date }
import ../../share/census { Group, Tally }
import ../../share/dispatch { Entry }
import ../../share/findings { Findings }
import ../../share/progress { Standing }
import ../../src/board { BoardRow }
import ./device_date

pub fn households(count: Int) -> Text { count.with_noun("household", "households") }
pub fn days(count: Int) -> Text { count.with_noun("day", "days") }

// Any year but this one is spelled out, so that a mistyped one shows.
pub fn short_date(day: Date) -> Text {
  locale.date(day, if day.year == device_date.today.year { :month_and_day } else { :medium })
}

// Once the day has gone, this doesn't say that the boat started then, since it may have left late.
pub fn starts_back(leaves_on: Date) -> Str {
  if device_date.today > leaves_on { "Was due to start back" } else { "Starts back" }
}

pub fn describe(entry: Entry) -> Text {
  match entry {
    :report(tally) => describe_tally(tally)
    :withdrawal => "report withdrawn"
    :second_visit(found) => "{found} counted on the second visit"
  }
}

fn describe_tally(tally: Tally) -> Text {
  wording = "{tally.counted} counted, {describe_absent(tally)}"
  if tally.note.is_blank() { wording } else { "{wording} ({tally.note})" }
}

// A visit doesn't say which groups it found, so those stay as they were before it.
pub fn describe_findings(findings: Findings) -> Text {
  absent = describe_absent(findings.tally)
  found = findings.found else return absent
  "{absent}; {describe(:second_visit(found))}, so {findings.tally.absent - found} still absent"
}

fn describe_absent(tally: Tally) -> Text {
  var wording: Text = "{tally.absent} absent"
  match tally.groups {
    [] => {}
    [only] => if only.home_on is some(day) { wording.add(", home by {short_date(day)}") }
    else => wording.add(": {describe_groups(tally.groups)}")
  }

  wording
}

pub fn describe_groups(groups: [Group]) -> Text { groups.map(describe_group).join(", ") }

pub fn describe_group(group: Group) -> Text {
  day = group.home_on else return "{group.households} not known"
  "{group.households} home by {short_date(day)}"
}

table tone(standing: Standing) -> Literal {
  :passed_over   => "danger"
  :not_reached   => "muted"
  :some_absent   => "warning"
  :stop_approved => "primary"
  :revisited     => "hue-2"
  :all_counted   => "success"
}

pub view StandingBadge(standing: Standing) {
  <span class="badge {tone(standing)}">{standing.label}</span>
}

// The totals for these settlements, which may be on several rivers.
pub view Totals(rows: List<BoardRow>) {
  live sum = progress.total(rows.map(row => row.progress))
  live with_absent = rows.count(row => row.progress.absent > 0)
  live stops = rows.count(row => row.stop_day is not none)
  live visits = rows.count(row => row.found is not none)
  live silent = rows.count(row => row.standing.has_no_report())

  <dl class="stats">
    <div>
      <dt>"Counted"</dt>
      <dd>{@sum.counted.with_commas()}</dd>
      <dd>"{@sum.percent_counted()}% of {households(@sum.households())}"</dd>
    </div>
    <div>
      <dt>"Still absent"</dt>
      <dd>{@sum.absent.with_commas()}</dd>
      <dd>"in {@with_absent.with_noun("settlement", "settlements")}"</dd>
    </div>
    <div>
      <dt>"Caught going down"</dt>
      <dd>{rows.sum(row => Int(row.found else 0)).with_commas()}</dd>
      <dd>
        if @stops == 0 {
          "No stops approved yet"
        } else {
          "at {@visits} of {@stops.with_noun("approved stop", "approved stops")}"
        }
      </dd>
    </div>
    <div>
      <dt>"No report"</dt>
      <dd>"{@silent} of {rows.size}"</dd>
      <dd>
        if @silent == 0 {
          "Every settlement has one"
        } else {
          "settlements, with {households(@sum.unreported)}"
        }
      </dd>
    </div>
  </dl>
}
