// The answer: what to commit to, what it costs, and the figures that it rests on.
import icons { Icon }
import ../advice
import ../rules/backup { Schedule }
import ../rules/backup_advice { Reason }
import ../rules/fault { Fault }
import ../rules/units { minutes_per_reading }
import ../state
import ../term_words
import ../trial
import ../words

pub view Summary() {
  live discarded = state.ranked.discarded().size
  live tallest = state.ranked.by_height[0]
  live month = words.month(state.month)

  <section class="summary" aria-label="The bill">
    <PickedOffer/>
    <dl class="figures">
      <div>
        <dt>"Billed reading in {@month}"</dt>
        <dd class="figure">{words.rate(state.billed.height)}</dd>
        <dd>{words.moment(state.month, state.billed.at)}</dd>
      </div>
      <div>
        <dt>"Thrown away in {@month}"</dt>
        <dd class="figure">"{@discarded} of {state.ranked.by_time.size.with_commas()}"</dd>
        <dd>"{words.duration(@discarded * minutes_per_reading)} of readings"</dd>
      </div>
      <div>
        <dt>"Tallest reading in {@month}"</dt>
        <dd class="figure">{words.rate(@tallest.height)}</dd>
        <dd>{words.moment(state.month, @tallest.at)}</dd>
      </div>
    </dl>
    <BackupAdvice/>
  </section>
}

view PickedOffer() {
  <div class="advice">
    if state.chosen is some(offer) {
      <div>
        <p class="eyebrow">"Cheapest for {term_words.span(state.term)}"</p>
        <h2>"Commit to {offer.commitment.with_commas()} Mbps with {offer.supplier}"</h2>
      </div>
      <div class="sum">
        if state.sum is :total {
          <p class="eyebrow">{term_words.what_total_covers(state.term, offer)}</p>
        }
        <p class="total">{words.euros(offer.total(state.billed_by_month))}</p>
      </div>
    } else {
      <h2>"Add a supplier's offer to see the bill"</h2>
    }
  </div>
}

// This row stays while the map is made again, so that the charts below don't jump.
view BackupAdvice() {
  // With no fault to mend, it's only about money, which needs a backup and some prices.
  live is_wanted = not state.faults.is_empty()
    or (state.traffic.backup.gigabytes > 0 and not state.offers.is_empty())

  fn show() {
    trial.attempt_suggestion()
    Window.focus("trial")
    Window.scroll_to("trial")
  }

  if not @is_wanted { return }
  <div class="saving">
    <Icon name={if advice.due is :cannot_finish { icons.triangle_alert } else { icons.moon_star }}/>
    match advice.due {
      :cannot_finish => <p>{words.cannot_finish(state.largest_backup, state.backup_window)}</p>
      :pending => <p>"Trying other backup schedules…"</p>
      :unbeaten => <p>
        "None of the other backup schedules that were tried"
        if state.backup_window is not none { " inside the window" }
        " is cheaper."
      </p>
      :change_to(schedule, reason) => {
        <Suggested schedule={schedule} reason={reason}/>
        <button class="small" on.click={show()}>"Show me"</button>
      }
    }
  </div>
}

view Suggested(schedule: Schedule, reason: Reason) {
  <p>
    "Run the backup at {schedule.speed.with_commas()} Mbps from {words.clock(schedule.start)}"
    match reason {
      :saves(amount) => {
        ", and the cheapest {state.sum.noun} falls by "
        <strong>{words.euros(amount)}</strong>
        "."
      }
      :mends(fault, extra) => {
        "{reason_for(fault)}. "
        match extra {
          none => "Add an offer to see what that costs."
          some(0) => "That costs the same."
          some(cost) => {
            "That costs " <strong>{words.euros(cost)}</strong> " more {state.sum.how_often}."
          }
        }
      }
    }
  </p>
}

table reason_for(fault: Fault) -> Str {
  :outside_window(_) => " to keep it inside its window"
  :too_fast          => ", since your schedule is too fast"
  :over_a_day        => ", since your schedule takes more than a day"
}
