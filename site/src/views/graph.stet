// Draws a queue's plot. Months run across, and place-in-line dates run up.
import time { Date }
import ../calendar
import ../rules/cutoffs { Chart }
import ../rules/months
import ../rules/plot { Fan, Line, Plot, Step, months_ahead, spread }
import ./words

const width = 1000.0
const height = 380.0
const left = 74.0
const right = 840.0
const top = 22.0
const bottom = 350.0
const label_gap = 16.0
const mark_gap = 13.0
const most_labels = 20

// The left edge of a month.
fn x(plot: Plot, at: Int) -> F64 {
  left + (right - left) * F64(at - plot.first_at) / F64(months_ahead - plot.first_at)
}

fn y_of_day(plot: Plot, day: Int) -> F64 {
  bottom - (bottom - top) * F64(day - plot.low) / F64(plot.high - plot.low)
}

fn y(plot: Plot, date: Date) -> F64 { y_of_day(plot, date.day_number()) }

pub view Graph(plot: Plot, queue_name: Str) {
  <div class="scroller">
    <svg
      viewBox="0 0 {width} {height}"
      role="img"
      aria-label="The cutoffs for {queue_name}, month by month"
    >
      <Axes plot={plot}/>
      for line in plot.lines {
        if line.fan is some(fan) {
          <g data-chart={line.chart}><Forecast plot={plot} fan={fan}/></g>
        }
      }
      <Waiters plot={plot}/>
      for line in plot.lines { <Cutoffs plot={plot} line={line}/> }
    </svg>
  </div>
}

view Cutoffs(plot: Plot, line: Line) {
  // In a month when both charts are C or both are U, the one for filing is written above the other.
  live is_below = plot.lines.size > 1 and line.chart is :final_action
  live current_y = top + 12.0 + if @is_below { mark_gap } else { 0.0 }
  live unavailable_y = bottom - 6.0 - if line.chart is :dates_for_filing { mark_gap } else { 0.0 }

  <g data-chart={line.chart}>
    for step in line.steps key step.at { <Stair plot={plot} chart={line.chart} step={step}/> }
    for mark in line.marks key mark.at {
      <text
        class="mark"
        x={(x(plot, mark.at) + x(plot, mark.at + 1)) / 2.0}
        y={if mark.is_current { @current_y } else { @unavailable_y }}
      >
        if mark.is_current { "C" } else { "U" }
      </text>
    }
  </g>
}

view Axes(plot: Plot) {
  live spacing = (months_ahead - plot.first_at).ceil_div(10)

  <rect class="now" x={x(plot, 0)} y={top} width={x(plot, 1) - x(plot, 0)} height={bottom - top}/>
  <text class="across" x={(x(plot, 0) + x(plot, 1)) / 2.0} y={top - 7.0}>"This month"</text>
  for date in plot.date_ticks() key date {
    <line class="grid" x1={left} x2={right} y1={y(plot, date)} y2={y(plot, date)}/>
    <text class="up" x={left - 8.0} y={y(plot, date) + 4.0}>
      {words.short_month(date.year_month())}
    </text>
  }
  <line class="axis" x1={left} x2={right} y1={bottom} y2={bottom}/>
  for at in plot.first_at..months_ahead if at % @spacing == 0 {
    <text class="across" x={(x(plot, at) + x(plot, at + 1)) / 2.0} y={bottom + 20.0}>
      {words.short_month(months.after(calendar.this_month, at))}
    </text>
  }
}

view Stair(plot: Plot, chart: Chart, step: Step) {
  live start = x(plot, step.at)
  live level = y(plot, step.date)

  <g class="step" class.retreat={step.from is some(from) and from > step.date}>
    <title>
      "{words.month(months.after(calendar.this_month, step.at))}: {words.with_chart(words.date(step.date), chart)}"
    </title>
    if step.from is some(from) {
      <line x1={@start} x2={@start} y1={y(plot, from)} y2={@level}/>
    }
    <line class="tread" x1={@start} x2={x(plot, step.at + 1)} y1={@level} y2={@level}/>
  </g>
}

view Forecast(plot: Plot, fan: Fan) {
  live start_x = x(plot, fan.start.at)
  live start_y = y(plot, fan.start.date)

  <polygon
    class="fan"
    points="{@start_x},{@start_y} {right},{y_of_day(plot, fan.fast)} {right},{y_of_day(plot, fan.slow)}"
  />
  <line class="typical" x1={@start_x} y1={@start_y} x2={right} y2={y_of_day(plot, fan.typical)}/>
}

view Waiters(plot: Plot) {
  live labels = spread(plot.waiters.map(waiter => y(plot, waiter.date)), label_gap, top)

  for i, waiter in plot.waiters key waiter.id {
    level = y(plot, waiter.date)
    <g class="waiter" class.open={waiter.is_open}>
      <title>"{waiter.name}: {words.date(waiter.date)}"</title>
      <line class="level" x1={left} x2={right} y1={level} y2={level}/>
      if plot.waiters.size <= most_labels and @labels.get(i) is some(label) {
        <line x1={right} x2={right + 12.0} y1={level} y2={label}/>
        <text x={right + 16.0} y={label + 4.0}>{shortened(waiter.name)}</text>
      }
    </g>
  }
}

fn shortened(name: Str) -> Text {
  if name.size <= 22 { name } else { "{name.first_bytes(20)}…" }
}
