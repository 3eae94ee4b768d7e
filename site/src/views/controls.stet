// The small controls that several forms use.
import icons { Icon }
import time { TimeOfDay }
import ../rules/units { MinuteOfDay }

// The child is an input. A form puts a refusal after the label, and the div keeps the two in one
// cell of the grid.
pub view Field(label: Str, unit: Str, children: view()) {
  <div>
    <label>
      {label}
      <span class="input">
        children()
        <span class="muted" aria-hidden="true">{unit}</span>
      </span>
    </label>
  </div>
}

pub view TimeField(label: Str, minute: MinuteOfDay, on.change: MinuteOfDay) {
  <label>
    {label}
    <input type="time" required value={time_at(minute)} on.change={on.change(minute_of(value))}/>
  </label>
}

pub view IconButton(label: Str, icon: icons.Drawing, ...button) {
  <button type="button" class="ghost icon" aria-label={label} data-tip={label} ...>
    <Icon name={icon}/>
  </button>
}

pub fn time_at(minute: MinuteOfDay) -> TimeOfDay {
  TimeOfDay.from_ms_since_midnight(minute * 60_000)
}

pub fn minute_of(of_day: TimeOfDay) -> MinuteOfDay { of_day.hour * 60 + of_day.minute }
