// The month's readings in time order and by height, on the same scale.
import ../drawing { Axis, Tick, percent_of, tallest_in_columns }
import ../rules/calendar
import ../rules/units { reading_at, seconds_per_reading }
import ../state
import ../words
import ./plot { Level, Marker, Plot, Stack }

const readings_per_hour = 12

live axis = Axis(state.ranked.by_height[0].height, seconds_per_reading)

pub view MonthCharts() {
  <section class="panel" aria-label="The month's readings">
    <TimeOrder/>
    <Legend/>
    <HeightOrder/>
  </section>
}

view TimeOrder() {
  live readings = state.ranked.by_time
  live columns = tallest_in_columns(@readings, readings_per_hour)

  <header>
    <hgroup>
      <h2>"The month in time order"</h2>
      <p>
        "In Mbps, with the tallest reading of each hour. Whatever is above the line is thrown away."
      </p>
    </hgroup>
  </header>
  <Plot
    id="time-order"
    role="img"
    aria-label="Readings in time order"
    across={day_ticks(calendar.day_count(state.month))}
    up={@axis.ticks()}
  >
    <Stack columns={@columns} axis={@axis}/>
    <div
      class="thrown-away"
      style.width="100%"
      style.bottom="{@axis.percent(state.billed.height)}%"
    ></div>
    <Billed position={state.billed.at} count={@readings.size}/>
  </Plot>
}

view HeightOrder() {
  live readings = state.ranked.by_height
  live columns = tallest_in_columns(@readings, readings_per_hour)
  live discarded = state.ranked.discarded().size

  <header>
    <hgroup>
      <h2>"The same readings, tallest first"</h2>
      <p>"The first {@discarded} are thrown away, and number {@discarded + 1} is billed."</p>
    </hgroup>
  </header>
  <Plot
    id="height-order"
    role="img"
    aria-label="Readings sorted by height"
    across={share_ticks([5, 25, 50, 75, 100], 100)}
    up={@axis.ticks()}
  >
    <Stack columns={@columns} axis={@axis}/>
    <div
      class="thrown-away"
      style.width="{percent_of(@discarded, @readings.size)}%"
      style.bottom="0"
    ></div>
    <Billed position={@discarded} count={@readings.size}/>
  </Plot>
}

// The commitment and the billed reading, which is at `position` among `count` that are drawn.
view Billed(position: Int, count: Int) {
  live height = @axis.percent(state.billed.height)

  if state.chosen is some(offer) {
    <Level class="commitment" percent={@axis.percent(reading_at(offer.commitment))}/>
  }
  <Level class="billed" percent={@height}/>
  <Marker
    across={middle_of(position, count)}
    up={@height}
    label="Billed: {words.rate(state.billed.height)}"
  />
}

view Legend() {
  <ul class="legend">
    <li class="daily">"Daily traffic"</li>
    <li class="backup">"Backup"</li>
    <li class="spikes">"Spikes"</li>
    <li class="free">"Thrown away"</li>
    <li class="line billed">"Billed"</li>
    if state.chosen is some(offer) {
      <li class="line commitment">"Commitment of {offer.commitment.with_commas()} Mbps"</li>
    }
  </ul>
}

fn middle_of(position: Int, count: Int) -> F64 { percent_of(2 * position + 1, 2 * count) }

fn day_ticks(days: Int) -> List<Tick> {
  [1, 8, 15, 22, 29].filter(day => day <= days).map(day => Tick {
    at: middle_of(day - 1, days),
    label: words.date(state.month.first_day().with_day(day)),
  })
}

fn share_ticks(percents: [Int], widest: Int) -> List<Tick> {
  percents.map(percent => Tick { at: percent_of(percent, widest), label: "{percent}%" })
}
