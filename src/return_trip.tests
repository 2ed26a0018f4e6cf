import tasks
import server/scenarios { wait }
import ../share/trip { march }
import ./crew { Crew, report_all, set_up_purus }
import ./main { play }

with scenarios

fn Crew.stop_days(self) -> List<Int> { @board().rows.map(it => Int(it.stop_day?.day else 0)) }

test "only a supervisor approves stops" {
  play(() => {
    crew = report_all(set_up_purus())
    approving = crew.approval(["Cajual"])
    expect crew.ana.send(approving) fails e and e.kind is :forbidden
    expect crew.board().plan.awaits_approval
    crew.admin.send(approving)
    expect crew.stop_days() == [0, 0, 12, 0] and not crew.board().plan.awaits_approval
  })
}

test "stops aren't approved on a report that has changed, or after the boat has gone by" {
  play(() => {
    crew = report_all(set_up_purus())
    approving = crew.approval(["Dourado"])
    if each(true, false) { crew.report("Dourado", 38, 2, march(12)) } else { wait(240h) }
    expect crew.admin.send(approving) fails e and e.code == "changed_elsewhere"
    expect crew.stop_days() == [0, 0, 0, 0]
  })
}

test "an approval that races a report never leaves a stop before the families are home" {
  play(() => {
    crew = report_all(set_up_purus())
    approving = crew.approval(["Cajual"])
    simulate(only: [], () => {
      _ = tasks.map_index(2, i => {
        if i == 0 {
          _ = crew.admin.post_call(approving)
        } else {
          crew.report("Cajual", 23, 7, march(13))
        }
      })

      expect crew.row("Cajual").tally?.home_on == march(13) and crew.stop_days() == [0, 0, 0, 0]
    })
  })
}

test "of two approvals at once, one is told of the other" {
  play(() => {
    crew = report_all(set_up_purus())
    choices = [crew.approval(["Cajual"]), crew.approval(["Dourado"])]
    simulate(only: [], () => {
      replies = tasks.map_index(2, i => crew.admin.post_call(choices[i]).status())
      expect replies.count(status => status == 200) == 1
      expect crew.stop_days() == if replies[0] == 200 { [0, 0, 12, 0] } else { [0, 0, 0, 10] }
    })
  })
}
