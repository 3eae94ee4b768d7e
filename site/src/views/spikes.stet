// The list of occasional spikes, and the dialog that edits one.
import icons
import time { Date, TimeOfDay }
import ../rules/calendar
import ../rules/plan { max_spikes }
import ../rules/run { Minutes }
import ../rules/spike { Spike, When }
import ../rules/units { Mbps, Name }
import ../state
import ../term_words
import ../words
import ./controls { Field, IconButton, minute_of, time_at }
import ./editor { Editor, item_edit }

// The editor is open while this is set. It holds none for a new spike.
var editing: Spike?? = none

pub view Spikes() {
  live spikes = state.traffic.spikes

  <section class="panel" id="spikes">
    <div class="heading">
      <h2 class="keyed spikes">"Spikes"</h2>
      <IconButton
        label="Add spike"
        icon={icons.plus}
        disabled={@spikes.size >= max_spikes}
        on.click={@editing = some(none)}
      />
    </div>
    if @spikes.is_empty() {
      <p class="note">"Add a sale, an attack or a migration, to see if it's free."</p>
    }
    <ul tabindex="-1">
      for at, spike in @spikes key at {
        <li>
          <div>
            <strong>{spike.name}</strong>
            <small>{term_words.spike_start(state.term, spike)}</small>
            <small>"+{spike.rate.with_commas()} Mbps for {words.duration(spike.minutes)}"</small>
            if term_words.skipped(state.term, spike) is some(notice) {
              <small class="skipped warning">{notice}</small>
            }
            if spike.overrun(state.term.months()) is some(minutes) {
              <small class="uncounted warning">{term_words.overrun(minutes, state.term)}</small>
            }
          </div>
          <IconButton
            label="Edit {spike.name}"
            icon={icons.pencil}
            on.click={@editing = some(some(spike))}
          />
        </li>
      }
    </ul>
    if @editing is some(original) {
      <SpikeEditor original={original} on.close={@editing = none}/>
    }
  </section>
}

type Repeat = monthly | once

view SpikeEditor(original: Spike?, on.close) {
  live item = item_edit(
    original,
    state.traffic.spikes,
    on.remove: state.remove_spike(value),
    on.close: on.close(),
  )
  var repeat: Repeat = if original?.when is some(:once(_)) { :once } else { :monthly }

  // The fields start from the spike's own day or date, which is kept if the other kind is chosen.
  live first_day: time.Day = match original?.when {
    some(:monthly(day)) => day
    some(:once(date)) => date.day
    none => 15
  }

  live first_date = if original?.when is some(:once(date)) {
    date
  } else {
    state.month.first_day().with_day(min(@first_day, calendar.day_count(state.month)))
  }

  // A spike from a longer month keeps its day among the choices.
  live last_day =
    max(state.term.months().map(it => calendar.day_count(it)).max() else 28, @first_day)

  // Just one of `day` and `date` has a field.
  fn save(name: Name, day: time.Day?, date: Date?, start: TimeOfDay, rate: Mbps, minutes: Minutes) {
    when: When = if date is some(chosen) {
      :once(chosen)
    } else {
      :monthly(day else panic("there's a day"))
    }

    spike = Spike { name, when, start: minute_of(start), minutes, rate }
    @item.finish_saving(state.put_spike(original, spike))
  }

  // allow(unchecked-edit): a save only replaces an item that still equals `original`.
  <Editor noun="spike" item={@item} on.submit={save(form)}>
    <div>
      <label>"Name" <input required name="name" value={original?.name}/></label>
    </div>
    <div>
      <label>
        "Happens"
        <select value={edit @repeat}>
          <option value="monthly">"Monthly"</option>
          <option value="once">"Once"</option>
        </select>
      </label>
    </div>
    <div>
      if @repeat is :once {
        <label>"Date" <input type="date" required name="date" value={@first_date}/></label>
      } else {
        <label>
          "Day of the month"
          <select name="day" value={@first_day}>
            for number in 1..=@last_day { <option value="{number}">"{number}"</option> }
          </select>
        </label>
      }
    </div>
    <div>
      <label>
        "Begins at"
        <input type="time" required name="start" value={time_at(original?.start else (12 * 60))}/>
      </label>
    </div>
    <Field label="Extra traffic" unit="Mbps">
      <input required inputmode="numeric" name="rate" value={original?.rate}/>
    </Field>
    <Field label="Lasts" unit="minutes">
      <input required inputmode="numeric" name="minutes" value={original?.minutes}/>
    </Field>
  </Editor>
}
