// The river from its port upward, with a bar of households standing on each settlement.
import ../../src/board { BoardRow }

pub view RiverChart(rows: List<BoardRow>, port: Str, on.open: Text) {
  live tallest = rows.map(row => Int(row.place.households)).max() else 1

  <figure class="card">
    <figcaption>
      <span>"Households, from {port} going upriver →"</span>
      <span class="key"><i class="counted"></i>"Counted"</span>
      <span class="key"><i class="absent"></i>"Absent"</span>
      <span class="key"><i class="unreported"></i>"No report"</span>
    </figcaption>
    <div class="reach">
      for i, row in rows {
        <Landing row={row} tallest={@tallest} bends_up={i % 2 == 0} on.open={on.open(row.id)}/>
      }
    </div>
  </figure>
}

view Landing(row: BoardRow, tallest: Int, bends_up: Bool, on.open) {
  live share = row.progress

  <button class="plain landing" aria-label="Open {row.place.name}" on.click={on.open()}>
    <span class="plot">
      if @share.absent > 0 { <span class="count"><b>"{@share.absent}"</b>" absent"</span> }
      <span class="bar" style.height="{row.place.households * 80 / tallest}%">
        <i class="unreported" style.flex-grow="{@share.unreported}"></i>
        <i class="absent" style.flex-grow="{@share.absent}"></i>
        <i class="counted" style.flex-grow="{@share.counted}"></i>
      </span>
    </span>
    <span class="water">
      <svg viewBox="0 0 100 40" preserveAspectRatio="none" aria-hidden="true">
        <path
          d={if bends_up { "M0 30 C 40 30 60 10 100 10" } else { "M0 10 C 40 10 60 30 100 30" }}
        />
      </svg>
      <span class="node node-{row.standing.name}"></span>
    </span>
    <span class="name">{row.place.name}</span>
    <small>"km {row.place.km}"</small>
  </button>
}
