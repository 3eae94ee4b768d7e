// The list of occasional spikes, and the dialog that edits one.
import icons
import time { TimeOfDay }
import ../rules/calendar
import ../rules/plan { max_spikes }
import ../rules/run { Minutes }
import ../rules/spike { Spike }
import ../rules/units { Mbps, Name }
import ../state
import ../words
import ./controls { Field, IconButton, minute_of, time_at }
import ./editor { Editor }

// The editor is open while this is set. It holds none for a new spike.
var editing: Spike?? = none

pub view Spikes() {
  live spikes = state.traffic.spikes

  <section class="panel" id="spikes">
    <div class="heading">
      <h2 class="keyed spikes">"Spikes"</h2>
      <IconButton
        label="Add spike"
        icon={icons.plus}
        disabled={@spikes.size >= max_spikes}
        on.click={@editing = some(none)}
      />
    </div>
    if @spikes.is_empty() {
      <p class="note">"Add a sale, an attack or a migration, to see if it's free."</p>
    }
    <ul tabindex="-1">
      for at, spike in @spikes key at {
        <li>
          <div>
            <strong>{spike.name}</strong>
            <small>{words.spike_start(state.month, spike)}</small>
            <small>"+{spike.rate.with_commas()} Mbps for {words.duration(spike.minutes)}"</small>
            if spike.overrun(state.term.months()) is some(minutes) {
              <small class="uncounted warning">{words.overrun(minutes, state.term)}</small>
            }
          </div>
          <IconButton
            label="Edit {spike.name}"
            icon={icons.pencil}
            on.click={@editing = some(some(spike))}
          />
        </li>
      }
    </ul>
    if @editing is some(original) {
      <SpikeEditor original={original} on.close={@editing = none}/>
    }
  </section>
}

view SpikeEditor(original: Spike?, on.close) {
  var is_full = false

  // A spike from a longer month keeps its day among the choices.
  live last_day = max(calendar.day_count(state.month), original?.day else 1)

  fn save(name: Name, day: time.Day, start: TimeOfDay, rate: Mbps, minutes: Minutes) {
    spike = Spike { name, day, start: minute_of(start), minutes, rate }
    if state.put_spike(original, spike) { on.close() } else { @is_full = true }
  }

  fn remove() {
    if original is some(spike) { state.remove_spike(spike) }
    on.close()
  }

  // allow(unchecked-edit): a save only replaces an item that still equals `original`.
  <Editor
    noun="spike"
    is_new={original is none}
    is_outdated={original is some(spike) and not state.traffic.spikes.has(spike)}
    is_full={@is_full}
    on.submit={save(form)}
    on.remove={remove()}
    on.close={on.close()}
  >
    <div class="whole-row">
      <label>"Name" <input required name="name" value={original?.name}/></label>
    </div>
    <div>
      <label>
        "Day of the month"
        <select name="day" value={original?.day else 15}>
          for number in 1..=@last_day { <option value="{number}">"{number}"</option> }
        </select>
      </label>
    </div>
    <div>
      <label>
        "Begins at"
        <input type="time" required name="start" value={time_at(original?.start else (12 * 60))}/>
      </label>
    </div>
    <Field label="Extra traffic" unit="Mbps">
      <input required inputmode="numeric" name="rate" value={original?.rate}/>
    </Field>
    <Field label="Lasts" unit="minutes">
      <input required inputmode="numeric" name="minutes" value={original?.minutes}/>
    </Field>
  </Editor>
}
