// Draws a core's dates, with depth running down the page and age across it.
import ../../../share/ages { Chronology }
import ../../../share/dating { DateDetails }
import ../../../share/depths { Depth }
import ../../../src/dates { Date }
import ../diagram/marks
import ../diagram/scales
import ../diagram/span { Span }

const width = 340.0
const height = 380.0

pub view DateChart(length: Depth, all_dates: List<Date>) {
  live plot = Plot(length, all_dates.map(date => date.details))
  live ties = Chronology(all_dates.map(date => date.details)).ties
  live line = @ties.map(tie => "{@plot.x(tie.age).to_fixed(2)},{@plot.y(tie.depth).to_fixed(2)}")

  <figure class="card">
    <svg
      viewBox="-66 -46 {width + 100.0} {height + 60.0}"
      role="img"
      aria-label="Age against depth. The table has the same dates."
    >
      <g class="age-labels">
        <text class="heading" x={width / 2.0} y="-32">{ages.heading}</text>
        for age in @plot.years.ticks {
          <text x={@plot.x(age)} y="-12">{ages.number(age)}</text>
          <line class="grid" x1={@plot.x(age)} x2={@plot.x(age)} y1="0" y2={height}/>
        }
      </g>
      <g class="depth-labels">
        <text class="heading" transform="translate(-56 {height / 2.0}) rotate(-90)">
          "Depth (cm)"
        </text>
        for i, mark in marks.of_millimeters(@plot.millimeters) key i {
          <text x="-10" y={mark.y}>{mark.text}</text>
          <line class="grid" x1="0" x2={width} y1={mark.y} y2={mark.y}/>
        }
      </g>
      <polyline class="between" points={@line.join(" ")}/>
      for date in all_dates { <DateMark plot={@plot} date={date.details}/> }
    </svg>
    <figcaption class="row">
      <span><b class="in-use">"●"</b>" In use"</span>
      <span><b class="set-aside">"✕"</b>" Set aside"</span>
      <span>"A bar is a date's ± error."</span>
    </figcaption>
  </figure>
}

view DateMark(plot: Plot, date: DateDetails) {
  (x, y) = (plot.x(date.age), plot.y(date.depth))

  <g class={if date.is_in_use() { "in-use" } else { "set-aside" }}>
    if date.error is some(error) {
      (left, right) = (plot.x(date.age - error), plot.x(date.age + error))
      <line class="error" x1={left} x2={right} y1={y} y2={y}/>
      <path d="M{left} {y - 5.0}v10M{right} {y - 5.0}v10"/>
    }
    if date.is_in_use() {
      <circle cx={x} cy={y} r="2.5"/>
    } else {
      <path class="cross" d="M{x} {y}m-4 -4l8 8m0 -8l-8 8"/>
    }
  </g>
}

// It has room for the whole core, and for every error bar.
data Plot { millimeters: Span, years: Span }

fn Plot.new(length: Depth, dates: [DateDetails]) -> Plot {
  youngest = dates.map(date => date.age - (date.error else 0)).min() else 0
  oldest = max(youngest + 1, dates.map(date => date.age + (date.error else 0)).max() else 0)
  last = max(10, length.units)
  Plot {
    millimeters: Span { first: 0, last, length: height }.with_ticks(scales.depth_step(last)),
    years: Span { first: youngest, last: oldest, length: width }.with_ticks(
      span.round_up((oldest - youngest).ceil_div(5))
    ),
  }
}

fn Plot.x(self, age: Int) -> F64 { @years.place(F64(age)) }
fn Plot.y(self, depth: Depth) -> F64 { @millimeters.place(F64(depth.units)) }
