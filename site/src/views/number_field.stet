// A field for a number that isn't part of a form. Stet's own notice for such a field only
// says that a number isn't valid, so this reads the text itself, and passes on the sentence in the
// type.
import fields
import widgets/toasts
import ../pressing
import ./controls { Field, ask_before_leaving }

data Entry<T> { number: T }
Entry<T: fields.Fields> is fields.Fields

// What's refused gives way to `number` again. `misread` is said of text that isn't such a number.
// A phone's number pads have no minus sign, so a signed number gets the whole keyboard.
pub view NumberField<T: Shown + Copy + Owned + fields.Fields>(
  label: Str,
  unit: Str,
  number: T,
  on.change: T,
  misread: Str = "Enter a whole number.",
  is_signed: Bool = false,
) {
  var has_typing = false

  // What was typed stays in the field while it waits to be taken.
  var waiting: Text? = none

  task keep_typing {
    run while @has_typing or @waiting is not none

    await ask_before_leaving()
  }

  action take_entry(typed: Text) {
    queue if running

    @waiting = typed
    await pressing.wait_for_click()
    @waiting = none
    texts = Map.of(["number"], name => (Text(name), without_commas(typed.trim())))
    if fields.read<Entry<T>>(texts) is some(entry) { return on.change(entry.number) }

    problem = fields.inspect<Entry<T>>(texts).filter_map(field => field.problem).first()
    reason = if problem is some(:breaks(rule)) { "{rule.describe()}" } else { Text(misread) }

    toasts.show("{label}: {reason}", kind: :error, duration: 10s)
  }

  <Field
    label={label}
    unit={unit}
    on.input={@has_typing = true}
    on.change={@has_typing = false}
    on.focusout={@has_typing = false}
  >
    <input
      inputmode={if is_signed { "text" } else { "numeric" }}
      value={@waiting else "{number}"}
      on.change={take_entry(value)}
    />
  </Field>
}

// Commas only go if they mark thousands, so that 1,5 isn't taken for 15.
fn without_commas(typed: Str) -> Text {
  plain = typed.replace(",", "")
  if plain.to_int() is some(number) and number.with_commas() == typed { plain } else { typed }
}

expect ["400,000", "1,5", "1,0000", "12"].map(it => without_commas(it))
  == ["400000", "1,5", "1,0000", "12"]
