// What suppliers charge, and which of their commitments costs least.
import json { Json }
import ./units { Mbps, Megabits, Name, reading_at, seconds_per_reading }

pub type Cents = Int
pub type Euros = Decimal(2)
pub type Price = Euros where 0 <= it <= 1_000_000, "Enter a price from 0 to 1,000,000."

// An excess price may be quoted in hundredths of a cent.
pub type FineEuros = Decimal(4)
pub type ExcessPrice = FineEuros where 0 <= it <= 1_000_000, "Enter a price from 0 to 1,000,000."

// An exact bill is counted in these parts: megabits, which are 300ths of an Mbps, times hundredths
// of a cent. The largest bills have too many for an Int.
const parts_per_cent = seconds_per_reading * 100

// The fee is owed however little is sent. The excess price is for each Mbps by which the billed
// reading passes the commitment. Both are owed each month, and the setup fee only once.
pub data Offer {
  supplier: Name,
  commitment: Mbps,
  fee: Price,
  excess_price: ExcessPrice,
  setup_fee: Price = 0.00,
}

pub Offer is Json {
  version = 2
  fn upgrade(take old: OfferV1) -> Offer {
    Offer {
      supplier: old.supplier,
      commitment: old.commitment,
      fee: old.fee,
      excess_price: FineEuros.units(old.excess_price.units * 100),
    }
  }
}

// Older saves and links hold this, with the excess price in whole cents.
data OfferV1 { supplier: Name, commitment: Mbps, fee: Price, excess_price: Price }
pub OfferV1 is Json

pub fn Offer.excess(self, billed: Megabits) -> Megabits { max(billed - reading_at(@commitment), 0) }

// What `bill` has to give for one month, in numbers that have no limit.
pub spec fn Offer.bill_spec(self, billed: Megabits) -> Cents {
  @fee.units + (max(billed - @commitment * 300, 0) * @excess_price.units + 15_000) / 30_000
}

// What `total` has to give for a term, in the same numbers. `billed` has each month's billed
// reading.
pub spec fn Offer.total_spec(self, billed: [Megabits]) -> Cents {
  @setup_fee.units + billed.sum(reading => @bill_spec(reading))
}

// Whether some offer's total is `cost`, and none is less.
pub spec fn is_lowest_total(offers: [Offer], billed: [Megabits], cost: Cents) -> Bool {
  (any offer in offers { offer.total_spec(billed) == cost })
    and every offer in offers { cost <= offer.total_spec(billed) }
}

// Part of an Mbps is charged in proportion, to the nearest cent, and half a cent rounds up.
pub fn Offer.excess_cost(self, billed: Megabits) -> Cents {
  spec exact = max(billed - @commitment * 300, 0) * @excess_price.units
  claim result * 30_000 - 15_000 <= exact < result * 30_000 + 15_000

  Int((i128(@excess(billed)) * @excess_price.units + parts_per_cent / 2) / parts_per_cent)
}

pub fn Offer.bill(self, billed: Megabits) -> Cents {
  claim result == @fee.units + @excess_cost(billed)
  claim result == @bill_spec(billed)
  claim result >= @fee.units
  claim if billed <= @commitment * 300 { result == @fee.units }

  @fee.units + @excess_cost(billed)
}

pub proof fn less_traffic_never_costs_more(offer: Offer, less: Megabits, more: Megabits) {
  claim if less <= more { offer.bill(less) <= offer.bill(more) }
  claim if less <= more { offer.bill_spec(less) <= offer.bill_spec(more) }
}

pub fn Offer.total(self, billed: [Megabits]) -> Cents {
  claim result == @total_spec(billed)

  var total: Cents = @setup_fee.units
  for reading in billed { total += @bill(reading) }

  total
}

// The position of the offer with the lowest total. A tie goes to the larger commitment, which
// leaves more room for the same money, and then to the offer that was entered first.
pub fn cheapest(offers: [Offer], billed: [Megabits]) -> Size? {
  claim (result is none) == offers.is_empty()
  claim if result is some(chosen) {
    chosen < offers.size and every other in offers {
      offers[chosen].total_spec(billed) <= other.total_spec(billed)
    }
  }

  claim if result is some(chosen) {
    every at, other in offers {
      if other.total_spec(billed) == offers[chosen].total_spec(billed) {
        other.commitment < offers[chosen].commitment
          or (other.commitment == offers[chosen].commitment and at >= chosen)
      }
    }
  }

  if offers.is_empty() { return none }
  totals = offers.map(offer => offer.total(billed))
  var chosen: Size = 0
  for at, offer in offers {
    (total, lowest) = (totals[at], totals[chosen])
    is_roomier = offer.commitment > offers[chosen].commitment
    if total < lowest or (total == lowest and is_roomier) { chosen = at }
  }

  chosen
}

// The total under whichever offer is cheapest.
pub fn lowest_total(offers: [Offer], billed: [Megabits]) -> Cents? {
  claim (result is none) == offers.is_empty()
  claim if result is some(cost) { is_lowest_total(offers, billed, cost) }
  claim (result else billed.sum()) == owed(offers, billed)

  offers[try cheapest(offers, billed)].total(billed)
}

// What bursts and schedules are compared by: the cheapest total, or the sum of the billed readings
// until there are prices.
pub spec fn owed(offers: [Offer], billed: [Megabits]) -> Int {
  claim if offers.is_empty() {
    result == billed.sum()
  } else {
    is_lowest_total(offers, billed, result)
  }

  last = offers.last() else return billed.sum()
  if offers.size == 1 { return last.total_spec(billed) }
  min(owed(offers[..offers.size - 1], billed), last.total_spec(billed))
}

pub fn amount_owed(offers: [Offer], billed: [Megabits]) -> Int {
  claim result == owed(offers, billed)

  lowest_total(offers, billed) else billed.sum()
}

pub spec fn is_never_taller(less: [Megabits], more: [Megabits]) -> Bool {
  less.size == more.size and every at in 0..less.size { less[at] <= more[at] }
}

pub proof fn less_traffic_never_totals_more(offer: Offer, less: [Megabits], more: [Megabits]) {
  claim if is_never_taller(less, more) { offer.total_spec(less) <= offer.total_spec(more) }
}

// So no burst has a cost below zero.
pub proof fn less_traffic_never_owes_more(offers: [Offer], less: [Megabits], more: [Megabits]) {
  claim if is_never_taller(less, more) { owed(offers, less) <= owed(offers, more) }
}

// How far the billed reading can fall and rise, in whole percents of up to 100, before another
// offer has a lower total for a term of one month.
pub data Leeway { down: Int, up: Int }

pub fn Offer.leeway(self, offers: [Offer], billed: Megabits) -> Leeway {
  require billed >= 0
  claim 0 <= result.down <= 100 and 0 <= result.up <= 100

  // An offer that's the cheapest now is the cheapest at every reading in the range.
  claim if @holds(offers, billed, billed) {
    @holds(offers, billed * (100 - result.down) / 100, billed * (100 + result.up) / 100)
  }

  // One more percent would reach a reading at which it isn't.
  claim result.down == 100 or not @holds(offers, billed * (99 - result.down) / 100, billed)
  claim result.up == 100 or not @holds(offers, billed, billed * (101 + result.up) / 100)

  Leeway { down: @leeway_toward(-1, offers, billed), up: @leeway_toward(1, offers, billed) }
}

pub spec fn Offer.holds(self, offers: [Offer], low: Megabits, high: Megabits) -> Bool {
  every other in offers {
    every billed in low..=high { @only_bill(billed) <= other.only_bill(billed) }
  }
}

spec fn Offer.only_bill(self, billed: Megabits) -> Cents {
  claim result == @total_spec([billed])

  @setup_fee.units + @bill_spec(billed)
}

// Each percent is only looked at once, since two bills can be within a cent for 30,000 readings.
fn Offer.leeway_toward(self, direction: Int, offers: [Offer], billed: Megabits) -> Int {
  var reached = billed
  for percent in 1..=100 {
    invariant reached == billed * (100 + direction * (percent - 1)) / 100
    invariant percent == 1 or @holds(offers, min(billed, reached), max(billed, reached))

    missed = billed * (100 + direction * percent) / 100
    (low, high) = (min(reached, missed), max(reached, missed))
    if not offers.all(other => @holds_against(other, low, high)) { return percent - 1 }
    reached = missed
  }

  100
}

fn Offer.holds_against(self, other: Offer, low: Megabits, high: Megabits) -> Bool {
  claim result == every billed in low..=high { @only_bill(billed) <= other.only_bill(billed) }

  if low > high { return true }

  // The other offer is at its best at an end of the range, or right at its commitment.
  bend = reading_at(other.commitment).clamp(low, high)
  if [low, bend, high].all(billed => @unrounded(billed) <= other.unrounded(billed)) {
    prove every billed in low..=high { @only_bill(billed) <= other.only_bill(billed) } by {
      // The other offer's bill is a straight line on each side of the bend.
      if billed <= bend {
        no_dearer_between(self, other, low, billed, bend)
      } else {
        no_dearer_between(self, other, bend, billed, high)
      }
    }

    return true
  }

  // It may be ahead by less than a cent, which only shows in the bill at some readings.
  middle = low + (high - low) / 2
  @total([middle]) <= other.total([middle])
    and @holds_against(other, low, middle - 1)
    and @holds_against(other, middle + 1, high)
}

// The total for one month, in parts of a cent.
fn Offer.unrounded(self, billed: Megabits) -> i128 {
  i128(@excess(billed)) * @excess_price.units + (@setup_fee.units + @fee.units) * parts_per_cent
}

// The same, in numbers that have no limit.
spec fn Offer.exact_bill(self, billed: Megabits) -> Int {
  (@setup_fee.units + @fee.units) * 30_000
    + max(billed - @commitment * 300, 0) * @excess_price.units
}

// A bill only bends upward, so if it's under a straight line at both ends, it is in between.
proof fn no_dearer_between(offer: Offer, other: Offer, low: Int, billed: Int, high: Int) {
  require low <= billed <= high and not (low < other.commitment * 300 < high)
  require offer.exact_bill(low) <= other.exact_bill(low)
  require offer.exact_bill(high) <= other.exact_bill(high)
  claim offer.only_bill(billed) <= other.only_bill(billed)

  exactly_no_dearer_between(offer, other, low, billed, high)
}

// The same before rounding, which is quicker to prove by itself.
proof fn exactly_no_dearer_between(offer: Offer, other: Offer, low: Int, billed: Int, high: Int) {
  require low <= billed <= high and not (low < other.commitment * 300 < high)
  require offer.exact_bill(low) <= other.exact_bill(low)
  require offer.exact_bill(high) <= other.exact_bill(high)
  claim offer.exact_bill(billed) <= other.exact_bill(billed)
}
