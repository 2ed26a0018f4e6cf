// One river on the supervisor's first screen.
import locale
import widgets/relative_time { RelativeTime }
import ../../share/progress
import ../../src/board { Board }
import ./figures { households, short_date, starts_back }
import ./samples { SampleBadge }

pub view RiverCard(shown: Board) {
  live sum = progress.total(shown.rows.map(row => row.progress))
  live silent = shown.rows.count(row => row.standing.has_no_report())

  <li class="card stack">
    <hgroup>
      <h2>
        <a href="/rivers/{shown.id}/board">{shown.trip.river}</a>
        <SampleBadge is_sample={shown.is_sample}/>
      </h2>
      <p>
        if shown.team.is_empty() { "No team yet" } else { "{locale.list(shown.team)}" }
      </p>
    </hgroup>
    <div class="course" aria-hidden="true">
      for row in shown.rows {
        <span class="node node-{row.standing.name}" title={row.place.name}></span>
      }
    </div>
    <dl class="facts">
      <div>
        <dt>"Counted"</dt>
        <dd>"{@sum.counted} of {@sum.households()} ({@sum.percent_counted()}%)"</dd>
      </div>
      <div><dt>"Still absent"</dt><dd>{households(@sum.absent)}</dd></div>
      <div><dt>"No report"</dt><dd>{@silent.with_noun("settlement", "settlements")}</dd></div>
      <div>
        <dt>"Last heard from"</dt>
        <dd>
          if shown.last_heard_at is some(at) {
            <RelativeTime at={at} is_past={true}/>
          } else {
            "Never"
          }
        </dd>
      </div>
      <div>
        <dt>{starts_back(shown.trip.leaves_on)}</dt><dd>{short_date(shown.trip.leaves_on)}</dd>
      </div>
    </dl>
    <PlanLink shown={shown}/>
  </li>
}

view PlanLink(shown: Board) {
  live suggested = shown.plan.suggested.size.with_noun("suggested stop", "suggested stops")
  live ahead = shown.plan.basis.booked.size

  <a class="button" class.primary={shown.plan.awaits_approval} href="/rivers/{shown.id}/downriver">
    if shown.plan.awaits_approval {
      "Review {@suggested}"
    } else if @ahead > 0 {
      "{@ahead.with_noun("approved stop", "approved stops")} ahead"
    } else {
      "No stops ahead"
    }
  </a>
}
