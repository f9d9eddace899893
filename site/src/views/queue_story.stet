// One queue's graph, with a way to choose the queue and a key to what's drawn.
import locale
import ../calendar
import ../desk
import ../rules/cutoffs { Chart, QueueId }
import ../rules/forecast { Pace }
import ../rules/plot
import ../screen
import ./graph { Graph }
import ./words

pub view QueueStory() {
  live queues = desk.office.queues
  live graphed = if screen.graphed_queue is some(queue) and @queues.has(queue) {
    some(queue)
  } else {
    @queues.keys().first()
  }

  queue = @graphed else return

  <section class="panel">
    <header>
      <h2>"How the line has moved"</h2>
      <div class="row choices" role="group" aria-label="Queue to chart">
        for id, name in @queues {
          <button
            class="small"
            class.primary={id == queue}
            aria-pressed={id == queue}
            on.click={screen.open_graph(id)}
          >
            {name}
          </button>
        }
      </div>
    </header>
    <Story key={queue} queue={queue} name={@queues.get(queue) else ""}/>
  </section>
}

view Story(queue: QueueId, name: Str) {
  live charts = desk.office.tables.charts_of(queue)
  live drawn = plot.of(desk.office, queue, calendar.this_month)

  <div id="pace">
    for chart in @charts key chart {
      subject = if @charts.size > 1 { "By {words.chart(chart)}, {name}" } else { name }
      <p>{describe(subject, pace_of(queue, chart))}</p>
    }
  </div>
  if @drawn is some(shown) {
    <Graph plot={shown} queue_name={name}/>
    <ul class="key">
      for chart in @charts key chart {
        <li class="cutoff" data-chart={chart}>
          if @charts.size > 1 { {chart.label} } else { "Entered cutoff" }
        </li>
      }
      <li class="retreat">"Retreat"</li>
      <li class="range">"Estimate, which never makes anyone eligible"</li>
      <li class="waiter">"An unfiled family's date. The cutoff has to rise above it"</li>
    </ul>
    if not shown.off_graph.is_empty() {
      names = shown.off_graph.map(
        waiter => "{waiter.name} ({words.short_month(waiter.date.year_month())})"
      )
      <p class="muted" id="off-graph">"Off the chart: {locale.list(names)}."</p>
    }
  }
}

fn pace_of(queue: QueueId, chart: Chart) -> Pace? {
  series = desk.office.tables.series(queue, chart)
  forecast.trend(series, calendar.this_month, desk.office.firm.history_months).pace
}

fn describe(name: Str, known: Pace?) -> Text {
  pace = known
    else return "{name} has too few dated cutoffs to estimate from. Five months in a row are enough."
  "{name} typically {gain(pace.typical)} a year. In its slower stretches it {gain(pace.slow)} a year, and in its faster ones it {gain(pace.fast)}."
}

fn gain(days: Int) -> Text {
  if days < 0 { "loses {words.days(-days)}" } else { "gains {words.days(days)}" }
}
