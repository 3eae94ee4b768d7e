// The small controls that several forms use.
import icons { Icon }
import router
import time { TimeOfDay }
import widgets/toasts
import ../pressing
import ../rules/units { MinuteOfDay }
import ../words

// The child is an input. A form puts a refusal after the label, and the div keeps the two in one
// cell of the grid.
pub view Field(label: Str, unit: Str, children: view(), ...div) {
  <div ...>
    <label>
      {label}
      <span class="input">
        children()
        <span class="muted" aria-hidden="true">{unit}</span>
      </span>
    </label>
  </div>
}

// The browser reports a change at each key, so a typed time waits for Enter or for the field to be
// left. One that's picked from the browser's list is taken at once.
pub view TimeField(label: Str, minute: MinuteOfDay, on.change: MinuteOfDay) {
  var is_typing = false
  var entry: Text? = none

  task keep_typing {
    run while @entry is not none

    await ask_before_leaving()
  }

  action take_entry() {
    queue if running

    @is_typing = false
    await pressing.wait_for_click()
    text = @entry.take() else return
    if TimeOfDay.parse(text) is some(of_day) { return on.change(minute_of(of_day)) }
    toasts.show("{label}: Enter a whole time.", kind: :error, duration: 10s)
  }

  <label>
    {label}
    <input
      type="time"
      value={@entry else words.clock(minute)}
      on.keydown={if event.key == "Enter" { take_entry() } else { @is_typing = true }}
      on.input={
        @entry = value
        if not @is_typing { take_entry() }
      }
      on.blur={take_entry()}
    />
  </label>
}

pub view IconButton(label: Str, icon: icons.Drawing, ...button) {
  <button type="button" class="ghost icon" aria-label={label} data-tip={label} ...>
    <Icon name={icon}/>
  </button>
}

// Marks figures that are still from before the last change.
pub view OutOfDate() {
  <span class="badge out-of-date">"Out of date, working it out…"</span>
}

// A view awaits this for as long as it holds typing that isn't saved.
pub fn ask_before_leaving() {
  await router.ask_before_leaving("Leave without saving what you typed?")
}

pub fn time_at(minute: MinuteOfDay) -> TimeOfDay {
  TimeOfDay.from_ms_since_midnight(minute * 60_000)
}

pub fn minute_of(of_day: TimeOfDay) -> MinuteOfDay { of_day.hour * 60 + of_day.minute }
