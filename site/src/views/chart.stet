// The verified balance over time, above a bar for each statement.
import ../focus
import ../report/timeline { Band, Bar, Point, Timeline, timeline_of }
import ../report/wording { day, money }
import ../state
import ../workbook { name_of }

pub view Chart() {
  live timeline = timeline_of(state.report)

  if @timeline is some(timeline) {
    <figure class="chart">
      <Plot timeline={timeline}/>
      <div class="bars">
        for bar in timeline.bars { <StatementBar bar={bar}/> }
      </div>
      <figcaption>
        <span>{day(timeline.period.from)}</span>
        <span>"Verified balance"</span>
        <span>{day(timeline.period.to)}</span>
      </figcaption>
    </figure>
  }
}

view Plot(timeline: Timeline) {
  zero = timeline.y(0)

  <div class="plot">
    for at, band in timeline.bands key at { <Shading band={band}/> }
    <svg
      viewBox="0 0 100 100"
      preserveAspectRatio="none"
      role="img"
      aria-label="The verified balance over time"
    >
      <line class="zero" x1="0" x2="100" y1={zero} y2={zero}/>
      for at, run in timeline.runs key at {
        corners = [Point { x: run[run.size - 1].x, y: zero }, Point { x: run[0].x, y: zero }]
        <polygon points={path(run + corners)}/>
        <polyline points={path(run)}/>
      }
    </svg>
    <span class="limit highest">{money(timeline.highest)}</span>
    <span class="limit lowest">{money(timeline.lowest)}</span>
  </div>
}

view Shading(band: Band) {
  <div
    class="band is-{band.status?.name else "gap"}"
    data-tip={band.status?.label else "Gap"}
    style.left="{band.span.left}%"
    style.width="{band.span.width}%"
  ></div>
}

view StatementBar(bar: Bar) {
  <button
    class="plain bar"
    aria-label="Show statement {name_of(bar.statement)}"
    aria-pressed={focus.statement == bar.statement}
    style.grid-row="{bar.lane + 1}"
    style.margin-left="{bar.span.left}%"
    style.width="{bar.span.width}%"
    on.click={
      focus.show_statement(bar.statement)
      focus.show_side(:statements)
    }
  >
    {name_of(bar.statement)}
  </button>
}

fn path(points: [Point]) -> Text {
  points.map(point => "{point.x.to_fixed(2)},{point.y.to_fixed(2)}").join(" ")
}
