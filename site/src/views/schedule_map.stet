// A heat map of the total, with start times across and speeds down. The sliders reach the same
// schedules from the keyboard, so its hundreds of cells stay out of the tab order.
import icons { Icon }
import ../advice
import ../rules/night { start_after_noon }
import ../rules/survey { Priced }
import ../rules/units { seconds_per_reading }
import ../squares
import ../state
import ../term_words
import ../trial
import ../words
import ./controls { OutOfDate }

pub view ScheduleMap() {
  <div class="heading">
    <hgroup>
      <h3>
        if not state.offers.is_empty() {
          "The cheapest {state.sum.noun} on each schedule, in euros"
        } else {
          "{term_words.period_of(state.term).billed_heading} on each schedule"
        }
      </h3>
      if advice.due is not :cannot_finish {
        <p>
          "Green is less than now, and red is more. Pick a square to try it."
          if state.backup_window is not none { " The blank ones are outside the window." }
          if state.does_backup_vary {
            " The lengths are for the largest backup, of {state.largest_backup.gigabytes.with_commas()} GB."
          }
        </p>
      }
    </hgroup>
    <Suggestion/>
  </div>
  if advice.due is :cannot_finish {
    <p class="note warning unfinished">
      {words.cannot_finish(state.largest_backup, state.backup_window)}
    </p>
  }
  if squares.has_speeds { <Squares/> }
}

view Squares() {
  live now = state.amount_now
  live amounts = squares.all.filter(it => squares.can_pick(it.schedule)).map(it => it.amount)
  live lowest = @amounts.min() else @now
  live highest = @amounts.max() else @now

  <div class="map" role="group" aria-label="Schedules" aria-busy={squares.is_out_of_date}>
    for row in squares.rows key row[0].schedule.speed {
      <RowLabel first={row[0]}/>
      for hour, candidate in row key hour {
        if squares.can_pick(candidate.schedule) {
          <Square candidate={candidate} shade={shade(candidate.amount, @now, @lowest, @highest)}/>
        } else {
          <span class="outside"></span>
        }
      }
    }
    <span></span>
    for hour in 0..24 by 4 {
      <span class="hour">{words.clock(start_after_noon(hour * 60))}</span>
    }
  </div>
}

view Suggestion() {
  match advice.due {
    :cannot_finish => {}
    :pending => <OutOfDate/>
    :unbeaten => <p class="badge success">"None of these beats your schedule"</p>
    :change_to(_, _) => <button on.click={trial.attempt_suggestion()}>
      <Icon name={icons.star}/>"Try the best"
    </button>
  }
}

view RowLabel(first: Priced) {
  minutes = state.largest_backup.rescheduled(first.schedule).minutes()

  <span class="speed">
    <strong>{words.duration(minutes)}</strong>
    <span>"{first.schedule.speed.with_commas()} Mbps"</span>
  </span>
}

view Square(candidate: Priced, shade: Int) {
  live schedule = candidate.schedule
  live label = "{words.clock(@schedule.start)} at {@schedule.speed.with_commas()} Mbps: {exactly(candidate.amount)}"

  <button
    class="plain square"
    class.dearer={shade > 0}
    style.--depth="{shade.abs()}%"
    tabindex="-1"
    aria-label={@label}
    data-tip={@label}
    aria-pressed={@schedule == trial.schedule}
    on.click={trial.attempt(@schedule)}
  >
    <span>{briefly(candidate.amount)}</span>
  </button>
}

// The squares compare cents, or billed readings until there are prices.
fn exactly(amount: Int) -> Text {
  if state.offers.is_empty() { words.rate(amount) } else { words.euros(amount) }
}

fn briefly(amount: Int) -> Text {
  unit = if state.offers.is_empty() { seconds_per_reading } else { 100 }
  whole = (amount + unit / 2) / unit
  if whole < 10_000 { "{whole}" } else { "{(whole + 500) / 1000}k" }
}

// From -100 for the lowest to 100 for the highest. Any change at all is deep enough to see.
fn shade(value: Int, now: Int, lowest: Int, highest: Int) -> Int {
  if value < now { return -15 - 85 * (now - value) / (now - lowest) }
  if value > now { return 15 + 85 * (value - now) / (highest - now) }
  0
}

expect [100, 399, 400, 401, 900].map(it => shade(it, 400, 100, 900)) == [-100, -15, 0, 15, 100]
