// Moves and slows the backup, and sets the result beside the present total.
import widgets/toasts
import ../rules/backup { Backup, Schedule }
import ../rules/night { minutes_after_noon, start_after_noon }
import ../rules/offer { cheapest, lowest_total }
import ../rules/units { Megabits, megabits_per_gigabyte }
import ../state
import ../trial
import ../words
import ./night_chart { NightChart }
import ./schedule_map { ScheduleMap }

pub view BackupTrial() {
  <section class="panel" id="trial" tabindex="-1">
    <header>
      <hgroup>
        <h2>"What if the backup ran slower, or at another time?"</h2>
        <p>"Try a schedule here. The rest of the page keeps yours until you adopt it."</p>
      </hgroup>
    </header>
    if state.traffic.backup.gigabytes == 0 {
      <p class="note">"Give the nightly backup a size, and you can try other schedules for it."</p>
    } else {
      <div class="bench">
        <div class="night">
          <NightChart/>
          <Sliders/>
        </div>
        <div class="outcomes">
          <Outcome title="Now" backup={state.month_traffic.backup} billed={state.billed_by_month}/>
          <Outcome title="Trial" backup={trial.backup} billed={trial.billed_by_month}/>
        </div>
      </div>
      <Warnings/>
      <Decision/>
      <ScheduleMap/>
    }
  </section>
}

view Sliders() {
  live schedule = trial.schedule
  live start: Int = minutes_after_noon(@schedule.start)
  live fastest = max(trial.backup.top_speed, max(trial.current.speed, @schedule.speed))

  <div class="sliders">
    <label>
      <span>"Start at " <strong>{words.clock(@schedule.start)}</strong></span>
      <input
        type="range"
        aria-label="Trial start"
        aria-valuetext={words.clock(@schedule.start)}
        min="0"
        max="1435"
        step="5"
        value={@start}
        on.input={trial.attempt(Schedule { ..@schedule, start: start_after_noon(value) })}
      />
    </label>
    <label>
      <span>"Send at " <strong>"{@schedule.speed.with_commas()} Mbps"</strong></span>
      <input
        type="range"
        aria-label="Trial speed"
        min="1"
        max={@fastest}
        value={@schedule.speed}
        on.input={trial.attempt(Schedule { ..@schedule, speed: value })}
      />
    </label>
  </div>
}

view Outcome(title: Str, backup: Backup, billed: List<Megabits>) {
  // This adds up the readings, rather than repeating the size, so that it shows what was billed.
  live nightly = backup.by_reading().sum() / megabits_per_gigabyte

  <div class="outcome">
    <h3>"{title} " <small class="muted">"in {words.month(state.month)}"</small></h3>
    <dl>
      <dt>"Runs"</dt>
      <dd>"{words.duration(backup.minutes())} from {words.clock(backup.schedule.start)}"</dd>
      <dt>"Sends"</dt>
      <dd>"{@nightly.with_commas()} GB a night"</dd>
      <dt>"Billed reading"</dt>
      <dd>{words.rate(billed[state.open_at])}</dd>
      if cheapest(state.offers, billed) is some(at) {
        offer = state.offers[at]
        <dt>"Commit to"</dt>
        <dd>"{offer.commitment.with_commas()} Mbps, {offer.supplier}"</dd>
        <dt>{state.sum.heading}</dt>
        <dd><strong>{words.euros(offer.total(billed))}</strong></dd>
      } else if not state.term.is_one_month() {
        <dt>"Sum for the term"</dt>
        <dd><strong>{words.rate(billed.sum())}</strong></dd>
      }
    </dl>
  </div>
}

view Warnings() {
  live largest = state.largest_backup.rescheduled(trial.schedule)

  <div role="status">
    for fault in trial.faults key fault {
      <p class="alert warning">
        match fault {
          :too_fast => "The trial is too fast, since only {@largest.top_speed.with_commas()} Mbps is possible."
          :over_a_day => {
            "The trial takes more than a day"
            if state.does_backup_vary {
              " when the backup is {@largest.gigabytes.with_commas()} GB"
            }
            ", so each run overlaps the next, and they add up."
          }
          :outside_window(
            window
          ) => "The trial is {words.outside(window, @largest, state.does_backup_vary)}."
        }
      </p>
    }
  </div>
}

view Decision() {
  fn adopt() {
    trial.adopt()
    toasts.show("The backup has its new schedule.", kind: :success)
    Window.focus("trial")
  }

  <div class="decision">
    <p role="status">{difference()}</p>
    if state.backup_window is not none {
      <button
        disabled={trial.fitted is none}
        on.click={if trial.fitted is some(schedule) { trial.attempt(schedule) }}
      >
        "Fit to window"
      </button>
    }
    <button disabled={not trial.is_different} on.click={trial.abandon()}>"Reset the trial"</button>
    <button class="primary" disabled={not trial.is_different} on.click={adopt()}>
      "Adopt this schedule"
    </button>
  </div>
}

fn difference() -> Text {
  if not trial.is_different { return "The trial is the schedule that you have now." }
  held = state.chosen else return "Add an offer to see what this would cost."
  now = held.total(state.billed_by_month)
  lowest = lowest_total(state.offers, trial.billed_by_month) else panic("there's an offer")
  verdict = if lowest < now {
    "This saves {words.euros(now - lowest)} {state.sum.how_often}."
  } else if lowest > now {
    "This costs {words.euros(lowest - now)} more {state.sum.how_often}."
  } else {
    "The {state.sum.noun} stays the same."
  }

  // A commitment is made in advance, so the owner may not be free to switch.
  unswitched = held.total(trial.billed_by_month)
  if unswitched == lowest { return verdict }
  "{verdict} If you stay on {held.commitment.with_commas()} Mbps with {held.supplier}, the {state.sum.noun} is {words.euros(unswitched)}."
}
