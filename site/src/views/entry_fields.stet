// The fields that are part of no form. Each takes its entry at Enter, or when it's left.
import fields
import time { TimeOfDay }
import ../pressing
import ../refusals
import ../rules/units { MinuteOfDay }
import ../words
import ./controls { Field, LeaveGuard, minute_of }

// What's been typed in a field, which goes on showing it until it's taken.
helper held_entry() {
  pub var text: Text? = none

  pub fn hold(typed: Str) { @text = Text(typed) }

  // If a press ended the entry, this waits for its click. pressing.stet says why.
  pub fn take_at_click() -> Text? {
    await pressing.wait_for_click()
    @text.take()
  }
}

data Parsed<T> { number: T }
Parsed<T: fields.Fields> is fields.Fields

// Stet's own notice only says that a number isn't valid, so this reads the text itself, and passes
// on the sentence in the type. `misread` is said of text that isn't such a number, and what's
// refused gives way to `number` again. A phone's number pads have no minus sign, so a signed number
// gets the whole keyboard.
pub view NumberField<T: Shown + Copy + Owned + fields.Fields>(
  label: Str,
  unit: Str,
  number: T,
  on.change: T,
  misread: Str = "Enter a whole number.",
  is_signed: Bool = false,
) {
  live entry = held_entry()

  // The text only reaches `entry` once it's finished, so this covers the time before that.
  var is_unfinished = false

  action take_entry(finished: Text) {
    queue if running

    @entry.hold(finished)
    typed = await @entry.take_at_click() else return
    texts = Map.of(["number"], name => (Text(name), without_commas(typed.trim())))
    if fields.read<Parsed<T>>(texts) is some(parsed) { return on.change(parsed.number) }

    problem = fields.inspect<Parsed<T>>(texts).filter_map(field => field.problem).first()
    reason = if problem is some(:breaks(rule)) { "{rule.describe()}" } else { Text(misread) }

    refusals.show("{label}: {reason}")
  }

  <LeaveGuard has_unsaved_typing={@is_unfinished or @entry.text is not none}/>
  <Field
    label={label}
    unit={unit}
    on.input={@is_unfinished = true}
    on.change={@is_unfinished = false}
    on.focusout={@is_unfinished = false}
  >
    <input
      inputmode={if is_signed { "text" } else { "numeric" }}
      value={@entry.text else "{number}"}
      on.change={take_entry(value)}
    />
  </Field>
}

// Commas only go if they mark thousands, so that 1,5 isn't taken for 15.
fn without_commas(typed: Str) -> Text {
  plain = typed.replace(",", "")
  if plain.to_int() is some(number) and number.with_commas() == typed { plain } else { typed }
}

expect ["400,000", "1,5", "1,0000", "12"].map(it => without_commas(it))
  == ["400000", "1,5", "1,0000", "12"]

// The browser reports a change at each key, so a typed time waits for Enter or for the field to be
// left. One that's picked from the browser's list is taken at once.
pub view TimeField(label: Str, minute: MinuteOfDay, on.change: MinuteOfDay) {
  live entry = held_entry()
  var is_from_keys = false

  action take_entry() {
    queue if running

    @is_from_keys = false
    typed = await @entry.take_at_click() else return
    if TimeOfDay.parse(typed) is some(of_day) { return on.change(minute_of(of_day)) }
    refusals.show("{label}: Enter a whole time.")
  }

  <LeaveGuard has_unsaved_typing={@entry.text is not none}/>
  <label>
    {label}
    <input
      type="time"
      value={@entry.text else words.clock(minute)}
      on.keydown={if event.key == "Enter" { take_entry() } else { @is_from_keys = true }}
      on.input={
        @entry.hold(value)
        if not @is_from_keys { take_entry() }
      }
      on.blur={take_entry()}
    />
  </label>
}
