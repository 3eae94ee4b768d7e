// The open month's readings in time order and by height, on the same scale.
import ../drawing { Tick, middle_of, percent_of }
import ../rules/calendar
import ../rules/month { Reading }
import ../rules/units { readings_per_day }
import ../state
import ../words
import ./readings_chart { ReadingsChart }

const readings_per_hour = 12

// Pointing at a reading in one chart shows it in the other too.
var pointed: Size? = none

pub view MonthCharts() {
  <section class="panel" aria-label="The month's readings">
    <TimeOrder key={state.month}/>
    <Legend/>
    <Readout reading={state.ranked.by_time.get(@pointed else state.billed.at) else state.billed}/>
    <HeightOrder/>
  </section>
}

view TimeOrder() {
  var open_day: Int? = none
  live days = calendar.day_count(state.month)

  <header>
    <hgroup>
      <h2>"{words.month(state.month)} in time order"</h2>
      <p>
        if @open_day is none {
          "Each hour's tallest reading, in Mbps. Click a day to see all of its readings."
        } else {
          "Every five-minute reading of the day, in Mbps."
        }
      </p>
    </hgroup>
    if @open_day is not none {
      <button on.click={@open_day = none}>"Back to the month"</button>
    }
    <select aria-label="Days shown" value={edit @open_day}>
      <option value="">"Whole month"</option>
      for day in 1..=@days { <option value="{day}">{day_name(day)}</option> }
    </select>
  </header>
  <ReadingsChart
    id="time-order"
    aria-label="Readings in time order. The arrow keys move through them."
    readings={readings_on(@open_day)}
    per_column={if @open_day is none { readings_per_hour } else { 1 }}
    ticks={if @open_day is none { day_ticks(@days) } else { hour_ticks() }}
    wash={:above_the_line}
    pointed={edit @pointed}
    on.pick={@open_day = value / readings_per_day + 1}
  />
}

view HeightOrder() {
  var is_zoomed = false
  live all = state.ranked.by_height
  live shown: List<Reading> = if @is_zoomed { @all[..@all.size / 10] } else { @all }
  live discarded = state.ranked.discarded().size

  <header>
    <hgroup>
      <h2>"{words.month(state.month)}, tallest first"</h2>
      <p>"The first {@discarded} are thrown away, and number {@discarded + 1} is billed."</p>
    </hgroup>
    <div class="segmented" role="group" aria-label="Readings shown">
      <button aria-pressed={not @is_zoomed} on.click={@is_zoomed = false}>"All"</button>
      <button aria-pressed={@is_zoomed} on.click={@is_zoomed = true}>"Top 10%"</button>
    </div>
  </header>
  <ReadingsChart
    id="height-order"
    aria-label="Readings sorted by height. The arrow keys move through them."
    readings={@shown}
    per_column={if @is_zoomed { 1 } else { readings_per_hour }}
    ticks={
      if @is_zoomed {
        share_ticks([1, 3, 5, 7, 9], 10)
      } else {
        share_ticks([5, 25, 50, 75, 95], 100)
      }
    }
    wash={:leftmost(percent_of(@discarded, @shown.size))}
    pointed={edit @pointed}
  />
}

view Readout(reading: Reading) {
  live rank = state.ranked.rank_of(reading)

  <p class="readout" role="status">
    <span>{words.moment(state.month, reading.at)}</span>
    <span class="sum"><strong>{words.rate(reading.height)}</strong>" = {parts_of(reading)}"</span>
    <span>
      "No. {@rank.with_commas()}, "
      match state.ranked.standing_of(@rank) {
        :thrown_away => "thrown away"
        :billed => "the billed reading"
        :covered => "covered by the bill"
      }
    </span>
  </p>
}

view Legend() {
  <ul class="legend">
    <li class="daily">"Daily traffic"</li>
    <li class="backup">"Backup"</li>
    <li class="spikes">"Spikes"</li>
    <li class="free">"Thrown away"</li>
    <li class="line billed">"Billed"</li>
    if state.chosen is some(offer) {
      <li class="line commitment">"Commitment of {offer.commitment.with_commas()} Mbps"</li>
    }
  </ul>
}

fn readings_on(day: Int?) -> List<Reading> {
  number = day else return state.ranked.by_time
  state.ranked.by_time[(number - 1) * readings_per_day..number * readings_per_day]
}

fn parts_of(reading: Reading) -> Text {
  var text = "{words.mbps(reading.daily)} daily"
  if reading.backup > 0 { text.add(" + {words.mbps(reading.backup)} backup") }
  if reading.spikes > 0 { text.add(" + {words.mbps(reading.spikes)} spike") }
  text
}

fn day_name(day: Int) -> Text { words.date(state.month.first_day().with_day(day)) }

fn day_ticks(days: Int) -> List<Tick> {
  [5, 15, 25].map(day => Tick { at: middle_of(day - 1, days), label: day_name(day) })
}

fn hour_ticks() -> List<Tick> {
  [0, 4, 8, 12, 16, 20].map(hour => Tick {
    at: percent_of(hour, 24),
    label: words.clock(hour * 60),
  })
}

fn share_ticks(percents: [Int], widest: Int) -> List<Tick> {
  percents.map(percent => Tick { at: percent_of(percent, widest), label: "{percent}%" })
}
