import icons { Icon }
import ../state
import ../words

pub view TopBar() {
  <header>
    <hgroup>
      <h1>"Bandwidth Bills by Percentile"</h1>
      <p>"The busiest 5% of your month is free. The next reading sets the bill."</p>
    </hgroup>
    <div class="month" role="group" aria-label="Billing month">
      <button class="ghost icon" aria-label="Previous month" on.click={state.step_month(-1)}>
        <Icon name={icons.chevron_left}/>
      </button>
      <strong aria-live="polite">{words.month(state.month)}</strong>
      <button class="ghost icon" aria-label="Next month" on.click={state.step_month(1)}>
        <Icon name={icons.chevron_right}/>
      </button>
    </div>
  </header>
}
