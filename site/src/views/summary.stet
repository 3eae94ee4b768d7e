// The answer: what to commit to, what it costs, and the figures that it rests on.
import icons { Icon }
import ../rules/backup { Schedule }
import ../rules/fault { Fault }
import ../rules/offer { Offer }
import ../rules/units { minutes_per_reading }
import ../state
import ../trial
import ../words

pub view Summary() {
  live discarded = state.ranked.discarded().size
  live tallest = state.ranked.by_height[0]
  live month = words.month(state.month)

  <section class="summary" aria-label="The bill">
    <Advice/>
    <dl class="figures">
      <div>
        <dt>"Billed reading in {@month}"</dt>
        <dd class="figure">{words.rate(state.billed.height)}</dd>
        <dd>{words.moment(state.month, state.billed.at)}</dd>
      </div>
      <div>
        <dt>"Thrown away in {@month}"</dt>
        <dd class="figure">"{@discarded} of {state.ranked.by_time.size.with_commas()}"</dd>
        <dd>"{words.duration(@discarded * minutes_per_reading)} of readings"</dd>
      </div>
      <div>
        <dt>"Tallest reading in {@month}"</dt>
        <dd class="figure">{words.rate(@tallest.height)}</dd>
        <dd>{words.moment(state.month, @tallest.at)}</dd>
      </div>
    </dl>
    if trial.can_suggest {
      <Saving/>
    } else {
      <div class="saving">
        <Icon name={icons.triangle_alert}/>
        <p>{words.cannot_finish(state.largest_backup, state.backup_window)}</p>
      </div>
    }
  </section>
}

view Advice() {
  <div class="advice">
    if state.chosen is some(offer) {
      <div>
        <p class="eyebrow">"Cheapest for {words.span(state.term)}"</p>
        <h2>"Commit to {offer.commitment.with_commas()} Mbps with {offer.supplier}"</h2>
      </div>
      <div class="sum">
        if not state.is_one_bill { <p class="eyebrow">{what_it_covers(offer)}</p> }
        <p class="total">{words.euros(offer.total(state.billed_by_month))}</p>
      </div>
    } else {
      <h2>"Add a supplier's offer to see the bill"</h2>
    }
  </div>
}

fn what_it_covers(offer: Offer) -> Text {
  months = "Total for {state.term.length.with_noun("month", "months")}"
  if offer.setup_fee == 0 {
    months
  } else {
    "{months}, with {words.euros(offer.setup_fee.units)} setup"
  }
}

// This row is always there, so that the charts below don't jump when a survey ends.
view Saving() {
  fn show() {
    trial.attempt_suggestion()
    Window.focus("trial")
    Window.scroll_to("trial")
  }

  if state.traffic.backup.gigabytes == 0 { return }
  if state.offers.is_empty() and trial.fault is none { return }
  <div class="saving">
    <Icon name={icons.moon_star}/>
    if trial.offered is some(best) {
      <Suggested schedule={best.schedule} saving={trial.amount_now - best.amount}/>
      <button class="small" on.click={show()}>"Show me"</button>
    } else if trial.suggestion is not none {
      <p>
        "None of the other backup schedules that were tried"
        if state.backup_window is not none { " inside the window" }
        " is cheaper."
      </p>
    } else {
      <p>"Trying other backup schedules…"</p>
    }
  </div>
}

// A suggestion that saves nothing is only made when the owner's schedule has a fault.
view Suggested(schedule: Schedule, saving: Int) {
  <p>
    "Run the backup at {schedule.speed.with_commas()} Mbps from {words.clock(schedule.start)}"
    if trial.fault is some(fault) and (state.offers.is_empty() or saving <= 0) {
      "{reason_for(fault)}. "
      if state.offers.is_empty() {
        "Add an offer to see what that costs."
      } else if saving < 0 {
        "That costs " <strong>{words.euros(-saving)}</strong> " more {state.sum_period}."
      } else {
        "That costs the same."
      }
    } else {
      ", and the cheapest {state.sum_noun} falls by "
      <strong>{words.euros(saving)}</strong>
      "."
    }
  </p>
}

table reason_for(fault: Fault) -> Str {
  :outside_window(_) => " to keep it inside its window"
  :too_fast          => ", since your schedule is too fast"
  :over_a_day        => ", since your schedule takes more than a day"
}
