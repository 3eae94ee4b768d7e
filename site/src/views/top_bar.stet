import icons { Icon }
import widgets/menus
import ../replacing
import ../sharing
import ../state
import ../term_words
import ../words
import ./controls { IconButton }

pub view TopBar() {
  live has_several_months = not state.term.is_one_month()

  <header>
    <hgroup>
      <h1>"Bandwidth Bills by Percentile"</h1>
      <p>"The busiest 5% of your month is free. The next reading sets the bill."</p>
    </hgroup>
    <div class="month" role="group" aria-label="Billing months">
      <IconButton label="Previous month" icon={icons.chevron_left} on.click={state.step_month(-1)}/>
      <strong aria-live="polite" class.several={@has_several_months}>
        {term_words.short_span(state.term)}
      </strong>
      <IconButton label="Next month" icon={icons.chevron_right} on.click={state.step_month(1)}/>
    </div>
    if @has_several_months { <MonthPicker/> }
    <div class="tools">
      <IconButton
        label="Undo"
        icon={icons.undo_2}
        disabled={not state.can_undo}
        on.click={state.undo()}
      />
      <IconButton
        label="Redo"
        icon={icons.redo_2}
        disabled={not state.can_redo}
        on.click={state.redo()}
      />
      <menus.Menu class="ghost icon" aria-label="More">
        view label() { <Icon name={icons.ellipsis}/> }
        <menus.MenuItem on.click={sharing.copy_link()}>
          "Copy a link to these numbers"
        </menus.MenuItem>
        <menus.MenuItem on.click={sharing.download_readings()}>
          "Download the readings as CSV"
          if @has_several_months { " ({words.short_month(state.month)})" }
        </menus.MenuItem>
        <menus.MenuItem on.click={replacing.start_again()}>
          "Start again from the example"
        </menus.MenuItem>
        if replacing.can_bring_back {
          <menus.MenuItem on.click={replacing.bring_back()}>
            "Bring back my earlier numbers"
          </menus.MenuItem>
        }
      </menus.Menu>
    </div>
  </header>
}

view MonthPicker() {
  <label class="open">
    "Open month"
    <select value={state.open_at} on.change={state.open_month(value)}>
      for at, month in state.term.months() key at {
        <option value="{at}">{words.month(month)}</option>
      }
    </select>
  </label>
}
