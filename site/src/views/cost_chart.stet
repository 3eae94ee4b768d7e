// Each offer's bill as the billed reading grows, since a commitment is made before the month is
// known.
import ../drawing { Axis, drawing_size }
import ../rules/offer { Cents, Leeway, Offer }
import ../rules/units { Megabits, reading_at, seconds_per_reading }
import ../state
import ../words
import ./plot { Marker, Plot }

// Only a term of one month has a leeway. Its setup fees count, so that the lines cross where that
// ends.
live draws_totals = state.term.is_one_month()

pub view CostChart(chosen: Offer) {
  live billed = state.billed.height
  live across = Axis(max(2 * @billed, reading_at(chosen.commitment)), seconds_per_reading)
  live up = Axis(drawn_cost(chosen, @across.top), 100)

  if @draws_totals {
    <p class="leeway">{describe(chosen.leeway(state.offers, @billed))}</p>
  } else {
    <p class="heading">"Each offer's bill in {words.month(state.month)}, before its setup fee."</p>
  }
  <Plot
    id="costs"
    role="img"
    aria-label="Each offer's bill against the billed reading"
    across={@across.ticks()}
    up={@up.ticks(prefix: "€")}
  >
    <svg viewBox="0 0 {drawing_size} {drawing_size}" preserveAspectRatio="none">
      for at, offer in state.offers key at {
        <polyline class="other" points={corners(offer, @across, @up)}/>
      }
      <polyline class="chosen" points={corners(chosen, @across, @up)}/>
    </svg>
    <Marker
      is_below={true}
      across={@across.percent(@billed)}
      up={@up.percent(drawn_cost(chosen, @billed))}
      label="{words.month(state.month)}: {words.euros(drawn_cost(chosen, @billed))}"
    />
  </Plot>
  <ul class="legend">
    <li class="caption">
      "One month's bill for each billed reading, in Mbps"
      if @draws_totals and state.sum is :total { ", with setup fees" }
    </li>
    <li class="line chosen">"{chosen.supplier}, {chosen.commitment.with_commas()} Mbps"</li>
    if state.offers.size > 1 { <li class="line other">"The other offers"</li> }
  </ul>
}

fn drawn_cost(offer: Offer, billed: Megabits) -> Cents {
  if @draws_totals { offer.total([billed]) } else { offer.bill(billed) }
}

// A bill is flat up to the commitment, and then climbs in a straight line.
fn corners(offer: Offer, across: Axis, up: Axis) -> Text {
  bend = min(reading_at(offer.commitment), across.top)
  [0, bend, across.top]
    .map(billed => "{across.x(billed)},{up.y(drawn_cost(offer, billed))}")
    .join(" ")
}

fn describe(leeway: Leeway) -> Text {
  above = if leeway.up == 100 { "at least twice it" } else { "{leeway.up}% above it" }
  "The cheapest offer holds from {leeway.down}% below the billed reading to {above}."
}
