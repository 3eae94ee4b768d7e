// What each supplier's offer would cost in the open month, and over the term.
import fields
import icons { Icon }
import extra/data_table { column }
import ../rules/offer { Cents, Offer }
import ../rules/plan { max_offers }
import ../state
import ../words
import ./controls { IconButton }
import ./cost_chart { CostChart }
import ./offer_editor { OfferEditor }

// `at` is the offer's position in the plan.
data Row {
  at: Int,
  supplier: Text,
  commitment: Int,
  fee: Cents,
  excess: Cents,
  bill: Cents,
  setup_fee: Cents,
  total: Cents,
}

Row is fields.Fields

// The editor is open while this is set. It holds none for a new offer.
var editing: Offer?? = none

pub view Offers() {
  live rows = List.filled_by(state.offers.size, at => row_for(at))
  live columns = [
    column("supplier", "Supplier"),
    column("commitment", "Commitment"),
    column("fee", "Its price"),
    column("excess", "Excess"),
    column("bill", "Bill"),
    column("setup_fee", "Setup fee"),
    column("total", "Total"),
    data_table.actions_column("Edit"),
  ]
  live table = data_table.table(@rows, row => "{row.at}", @columns, default_sort: "total")

  <section class="panel" id="offers">
    <header>
      <hgroup>
        <h2>"How much should you commit to?"</h2>
        <p>
          "You pay for a commitment in full, and for each Mbps that the billed reading is above it. "
          "The excess and the bill are for {words.month(state.month)}. The total is the setup fee and every month's bill."
        </p>
      </hgroup>
      <button disabled={state.offers.size >= max_offers} on.click={@editing = some(none)}>
        <Icon name={icons.plus}/>"Add offer"
      </button>
    </header>
    <data_table.Table
      table={@table}
      label="Offers"
      empty="Add the commitments that you've been quoted."
    >
      view cell(row, field) {
        if state.offers.get(row.at) is some(offer) { <Cell offer={offer} row={row} field={field}/> }
      }
    </data_table.Table>
    if state.chosen is some(offer) { <CostChart chosen={offer}/> }
    if @editing is some(original) {
      <OfferEditor original={original} on.close={@editing = none}/>
    }
  </section>
}

view Cell(offer: Offer, row: Row, field: Str) {
  match field {
    "supplier" => {
      <span>"{row.supplier} "</span>
      if row.at == state.chosen_at { <span class="badge success">"Cheapest"</span> }
    }
    "commitment" => "{row.commitment.with_commas()} Mbps"
    "fee" => "{words.euros(row.fee)}"
    "excess" => <span>
      <span class="muted working">
        "{words.mbps(offer.excess(state.billed.height))} × {words.price(offer.excess_price)} = "
      </span>
      "{words.euros(row.excess)}"
    </span>
    "bill" => "{words.euros(row.bill)}"
    "setup_fee" => "{words.euros(row.setup_fee)}"
    "total" => <strong>{words.euros(row.total)}</strong>
    else => <IconButton
      label="Edit {row.supplier}, {row.commitment} Mbps"
      icon={icons.pencil}
      on.click={@editing = some(some(offer))}
    />
  }
}

fn row_for(at: Int) -> Row {
  offer = state.offers[at]
  Row {
    at,
    supplier: offer.supplier,
    commitment: offer.commitment,
    fee: offer.fee.units,
    excess: offer.excess_cost(state.billed.height),
    bill: offer.bill(state.billed.height),
    setup_fee: offer.setup_fee.units,
    total: offer.total(state.billed_by_month),
  }
}
