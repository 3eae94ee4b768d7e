// Each month's billed reading and bill under the picked offer. Picking a month opens it.
import fields
import extra/data_table { Query, column }
import ../drawing { Axis, Tick, middle_of }
import ../rules/offer { Cents }
import ../rules/term { max_months }
import ../rules/units { Megabits, reading_at, seconds_per_reading }
import ../state
import ../words
import ./plot { Level, Plot }

// `at` is the month's place in the term. There's no bill until there's an offer.
data Row { at: Size, billed: Megabits, excess: Megabits, bill: Cents? }
Row is fields.Fields

pub view TermMonths() {
  var query = Query { page_size: max_months }
  live rows = List.filled_by(state.term.length, at => row_for(at))
  live columns = [
    column("at", "Month"),
    column("billed", "Billed reading"),
    column("bill", "Bill", hidden: state.chosen is none),
  ]
  live table =
    data_table.table(@rows, row => "{row.at}", @columns, @query, on.query: @query = value)

  <section class="panel" id="months">
    <header>
      <hgroup>
        <h2>"Month by month"</h2>
        <p>{describe(@rows)}</p>
      </hgroup>
    </header>
    <div class="sides">
      <div class="charts">
        <Charts rows={@rows}/>
      </div>
      <div class="rows">
        <data_table.Table table={@table} label="Months" cards={false}>
          view cell(row, field) {
            if row.at < state.term.length { <Cell row={row} field={field}/> }
          }
        </data_table.Table>
      </div>
    </div>
  </section>
}

view Cell(row: Row, field: Str) {
  match field {
    "at" => <button
      class="link"
      aria-label="Open {words.month(state.term.month(row.at))}"
      aria-current={if row.at == state.open_at { "true" } else { "false" }}
      on.click={state.open_month(row.at)}
    >
      {words.short_month(state.term.month(row.at))}
    </button>
    "billed" => {
      if row.excess > 0 { <span class="badge mark">"Above"</span>" " }
      "{words.rate(row.billed)}"
    }
    else => if row.bill is some(bill) { "{words.euros(bill)}" }
  }
}

view Charts(rows: List<Row>) {
  live commitment = reading_at(state.chosen?.commitment else 0)
  live readings = rows.map(row => row.billed)
  live bills = rows.filter_map(row => row.bill)
  live rates = Axis(max(@readings.max() else 0, @commitment), seconds_per_reading)
  live euros = Axis(@bills.max() else 0, 100)

  <h3>"Billed reading, in Mbps"</h3>
  <Plot id="month-readings" across={month_ticks()} up={@rates.ticks()}>
    <Bars rows={rows} heights={@readings} axis={@rates}/>
    if state.chosen is not none {
      <Level class="commitment" percent={@rates.percent(@commitment)}/>
    }
  </Plot>
  if state.chosen is some(offer) {
    <h3>"Bill"</h3>
    <Plot id="month-bills" across={month_ticks()} up={@euros.ticks(prefix: "€")}>
      <Bars rows={rows} heights={@bills} axis={@euros}/>
    </Plot>
    <ul class="legend">
      <li class="line commitment">"Commitment of {offer.commitment.with_commas()} Mbps"</li>
      <li class="within">"Within it"</li>
      <li class="above">"Above it"</li>
    </ul>
  }
}

// The table opens the same months from the keyboard, so the bars stay out of the tab order.
view Bars(rows: List<Row>, heights: List<Int>, axis: Axis) {
  <div class="bars">
    for at, height in heights key at {
      row = rows.get(at) else continue
      <button
        class="plain month"
        class.above={row.excess > 0}
        tabindex="-1"
        aria-label={label_for(row)}
        data-tip={label_for(row)}
        aria-pressed={at == state.open_at}
        on.click={state.open_month(at)}
      >
        <span style.height="{axis.percent(height)}%"></span>
      </button>
    }
  </div>
}

fn row_for(at: Size) -> Row {
  billed = state.billed_by_month[at]
  Row {
    at,
    billed,
    excess: state.chosen?.excess(billed) else 0,
    bill: state.chosen.map(offer => offer.bill(billed)),
  }
}

fn label_for(row: Row) -> Text {
  reading = "{words.month(state.term.month(row.at))}: {words.rate(row.billed)}"
  bill = row.bill else return reading
  "{reading}, {words.euros(bill)}{if row.excess > 0 { ", above the commitment" } else { "" }}"
}

fn describe(rows: [Row]) -> Text {
  offer = state.chosen else return "Pick a month to open it."
  above = rows.count(row => row.excess > 0)
  count = if above == 0 { "no month is" } else { above.with_noun("month is", "months are") }
  "With {offer.supplier}, {count} above the commitment. Pick a month to open it."
}

// Four labels at most, so that they fit a phone.
fn month_ticks() -> List<Tick> {
  length = state.term.length
  step = length.ceil_div(4)
  List.filled_by(length.ceil_div(step), at => Tick {
    at: middle_of(at * step, length),
    label: words.short_month(state.term.month(at * step)),
  })
}
