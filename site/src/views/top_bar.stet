import icons { Icon }
import widgets/menus
import ../replacing { replace_numbers }
import ../sharing
import ../state
import ../words
import ./controls { IconButton }

pub view TopBar() {
  <header>
    <hgroup>
      <h1>"Bandwidth Bills by Percentile"</h1>
      <p>"The busiest 5% of your month is free. The next reading sets the bill."</p>
    </hgroup>
    <div class="month" role="group" aria-label="Billing month">
      <IconButton label="Previous month" icon={icons.chevron_left} on.click={state.step_month(-1)}/>
      <strong aria-live="polite">{words.month(state.month)}</strong>
      <IconButton label="Next month" icon={icons.chevron_right} on.click={state.step_month(1)}/>
    </div>
    <div class="tools">
      <IconButton
        label="Undo"
        icon={icons.undo_2}
        disabled={not state.can_undo}
        on.click={state.undo()}
      />
      <IconButton
        label="Redo"
        icon={icons.redo_2}
        disabled={not state.can_redo}
        on.click={state.redo()}
      />
      <menus.Menu class="ghost icon" aria-label="More">
        view label() { <Icon name={icons.ellipsis}/> }
        <menus.MenuItem on.click={sharing.copy_link()}>
          "Copy a link to these numbers"
        </menus.MenuItem>
        <menus.MenuItem on.click={sharing.download_readings()}>
          "Download the readings as CSV"
        </menus.MenuItem>
        <menus.MenuItem on.click={start_again()}>"Start again from the example"</menus.MenuItem>
      </menus.Menu>
    </div>
  </header>
}

action start_again() {
  skip if running

  example = copy state.example_plan
  await replace_numbers(example, "Start again from the example?", "Start again")
}
