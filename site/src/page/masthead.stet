// The title, the latest news, and a chart of the last few minutes.
import browser
import ../life/records { Sample, history_seconds }
import ./panels
import ./report { Report }

const chart_height = 44.0

pub view Masthead(report: Report) {
  <header class="masthead" on.mount={panels.set_header(element)}>
    <div class="title panel">
      <h1>"Customs at the Hive Door"</h1>
      <p>
        <strong>{report.season.label}</strong>" "<span class="headline">{report.headline}</span>
        " "<b class="troubles">{report.troubles}</b>
      </p>
    </div>
    <Timeline history={report.history}/>
  </header>
}

view Timeline(history: List<Sample>) {
  live latest = history.last() else Sample {}

  <figure class="timeline panel">
    <svg
      viewBox="0 0 {history_seconds} {chart_height}"
      preserveAspectRatio="none"
      role="img"
      aria-label="Nectar, robbers and refused sisters over the last four minutes"
    >
      <polygon class="nectar" points={area(history.map(sample => sample.nectar), 300)}/>
      <polygon class="robbers" points={area(history.map(sample => sample.robbers), 270)}/>
      <polygon class="refused" points={area(history.map(sample => sample.sisters_refused), 16)}/>
    </svg>
    <figcaption>
      <span class="key nectar">"Nectar"</span>
      <span class="key robbers">"Robbers: {@latest.robbers}"</span>
      <span class="key refused">"Sisters refused"</span>
    </figcaption>
  </figure>
}

// The outline of the area under a series, with the newest value at the right edge. Each point is an
// average over five seconds, and one that's `top` reaches the top of the chart.
fn area(values: [Int], top: Int) -> Text {
  start = history_seconds - values.size + 1
  var points = "{start},{chart_height}"
  for index in 0..values.size {
    recent = values[max(index - 4, 0)..=index]
    height = min(F64(recent.sum()) / F64(recent.size * top), 1.0) * chart_height
    points.add(" {start + index},{(chart_height - height).to_fixed(1)}")
  }

  points + " {history_seconds},{chart_height}"
}

expect area([10, 30], 40) == "239,44 239,33.0 240,22.0 240,44"
