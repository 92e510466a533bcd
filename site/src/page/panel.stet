// The card in the top corner, which has the title and the pond's figures.
import ./folds { FoldButton }
import ./outcomes { Outcomes }
import ./report { Line, Reading, Report, history_seconds, lines_through }

pub view Panel(latest: Report) {
  <section class="glass panel" aria-label="The pond">
    <header><h1>"Never the Odd One"</h1><FoldButton part={:panel}/></header>
    if folds.is_open(:panel) { <Figures latest={latest}/> }
  </section>
}

view Figures(latest: Report) {
  <p class="story">{latest.story()}</p>
  <ShoalChart latest={latest}/>
  <p class="figures counts">
    <span><b>"{latest.fish}"</b>" fish"</span>
    <span>
      <b>"{latest.shoals.size}"</b>if latest.shoals.size == 1 { " shoal" } else { " shoals" }
    </span>
    <span><b>"{latest.eaten}"</b>" eaten"</span>
    <span><b>"{latest.record.got_away()}"</b>" got away"</span>
  </p>
  <HistoryChart history={latest.history}/>
  <p class="figures moods">
    <span class="fear">"Fear "<b>"{latest.now.fear}%"</b></span>
    if latest.now.sorted is some(percent) {
      <span class="sorted">"Sorted "<b>"{percent}%"</b></span>
    }
  </p>
  <Outcomes kept={latest.record}/>
}

view ShoalChart(latest: Report) {
  <svg
    class="shoals"
    viewBox="0 0 1 1"
    preserveAspectRatio="none"
    role="img"
    aria-label="The coats in each shoal"
  >
    for k, block in latest.blocks() key k {
      gap = min(0.008, block.width / 2.0)
      <rect
        class="coat-{block.coat.name}"
        x={block.x}
        y={block.y}
        width={block.width - gap}
        height={block.height}
      />
    }
  </svg>
}

view HistoryChart(history: [Reading]) {
  <svg
    class="history"
    viewBox="0 -4 {history_seconds} 108"
    preserveAspectRatio="none"
    role="img"
    aria-label="Fear and sorting over the last three minutes"
  >
    for line in lines_through(history.map(reading => some(reading.fear))) key line.start {
      <polyline class="fear" points={points_of(line)}/>
    }
    for line in lines_through(history.map(reading => reading.sorted)) key line.start {
      <polyline class="sorted" points={points_of(line)}/>
    }
  </svg>
}

fn points_of(line: Line) -> Text {
  points = List.filled_by(line.percents.size, k => "{line.start + k},{100 - line.percents[k]}")

  // SVG draws nothing for one point, and a dot for the same point twice.
  if points is [only] { "{only} {only}" } else { points.join(" ") }
}
