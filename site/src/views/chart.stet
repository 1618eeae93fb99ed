// The two averages of each round, oldest first. Each round has an equal column.
import ../rules/report { Report }
import ../rules/score { Score }

pub view Chart(reports: [Report]) {
  // Averages differ by a few points, which wouldn't show on a scale from 0.
  live lowest = reports.map(report => min(report.average, report.freehand_average)).min() else 0
  live floor = min(@lowest / 10 * 10, 90)

  <p class="legend">
    <span class="guided">"With the guide"</span>
    <span class="freehand">"Freehand"</span>
  </p>
  <svg
    id="chart"
    role="img"
    aria-label="The two averages of each round, which its tab has in words"
  >
    for level in [100, @floor] {
      <line class="level" x1="0" x2="100%" y1="{y_of(level, @floor)}%" y2="{y_of(level, @floor)}%"/>
      <text x="0" y="{y_of(level, @floor)}%" dy={if level == 100 { "-6" } else { "14" }}>
        "{level}"
      </text>
    }
    <g class="freehand">
      <Series scores={reports.map(report => report.freehand_average)} floor={@floor} radius={5}/>
    </g>
    <g class="guided">
      <Series scores={reports.map(report => report.average)} floor={@floor} radius={3}/>
    </g>
  </svg>
}

// These two are in percent of the chart, which has a margin above and below for its labels.
fn x_of(column: Int, columns: Int) -> F64 { 100.0 * (F64(column) + 0.5) / F64(columns) }
fn y_of(score: Int, floor: Int) -> F64 { 16.0 + 68.0 * F64(100 - score) / F64(100 - floor) }

view Series(scores: [Score], floor: Int, radius: Int) {
  for i, score in scores key i {
    (x, y) = (x_of(i, scores.size), y_of(score, floor))
    if scores.get(i + 1) is some(next) {
      <line x1="{x}%" y1="{y}%" x2="{x_of(i + 1, scores.size)}%" y2="{y_of(next, floor)}%"/>
    }
    <circle cx="{x}%" cy="{y}%" r={radius}/>
  }
}
