// The small controls that several forms use.
import icons { Icon }
import router
import time { TimeOfDay }
import ../rules/units { MinuteOfDay }

// The child is an input. A form puts a refusal after the label, and the div keeps the two in one
// cell of the grid.
pub view Field(label: Str, unit: Str, children: view(), ...div) {
  <div ...>
    <label>
      {label}
      <span class="input">
        children()
        <span class="muted" aria-hidden="true">{unit}</span>
      </span>
    </label>
  </div>
}

pub view IconButton(label: Str, icon: icons.Drawing, ...button) {
  <button type="button" class="ghost icon" aria-label={label} data-tip={label} ...>
    <Icon name={icon}/>
  </button>
}

// Marks figures that are still from before the last change.
pub view OutOfDate() {
  <span class="badge out-of-date">"Out of date, working it out…"</span>
}

// The browser asks before the page is left, for as long as this is drawn with `has_unsaved_typing`.
pub view LeaveGuard(has_unsaved_typing: Bool) {
  task guard {
    run while has_unsaved_typing

    await router.ask_before_leaving("Leave without saving what you typed?")
  }
}

pub fn time_at(minute: MinuteOfDay) -> TimeOfDay {
  TimeOfDay.from_ms_since_midnight(minute * 60_000)
}

pub fn minute_of(of_day: TimeOfDay) -> MinuteOfDay { of_day.hour * 60 + of_day.minute }
