// The wording that depends on the term, since one month is spoken of differently from several.
import time { Date }
import ./rules/bursts { Effect }
import ./rules/offer { Offer }
import ./rules/spike { Spike }
import ./rules/term { Term }
import ./words { clock, date, duration, euros, month, rate, short_month }

pub table Period | noun: Str | cost_heading: Str | billed_heading: Str {
  month          | "month"   | "Cost"            | "The billed Mbps"
  term           | "term"    | "Term's cost"     | "The sum of the months' billed Mbps"
}

pub fn period_of(term: Term) -> Period {
  if term.is_one_month() { :month } else { :term }
}

// What an offer comes to. It's only called a bill if every offer's is just one month's bill.
pub table Sum | noun: Str | heading: Str         | how_often: Str {
  bill        | "bill"    | "Bill"               | "a month"
  total       | "total"   | "Total for the term" | "over the term"
}

pub fn sum_for(term: Term, offers: [Offer]) -> Sum {
  if term.is_one_month() and offers.all(offer => offer.setup_fee == 0) { :bill } else { :total }
}

pub fn what_total_covers(term: Term, offer: Offer) -> Text {
  months = "Total for {term.length.with_noun("month", "months")}"
  if offer.setup_fee == 0 { months } else { "{months}, with {euros(offer.setup_fee.units)} setup" }
}

pub fn span(term: Term) -> Text {
  if term.is_one_month() { return month(term.first) }
  "{month(term.first)} to {month(term.month(term.length - 1))}"
}

pub fn short_span(term: Term) -> Text {
  if term.is_one_month() { return month(term.first) }
  "{short_month(term.first)} to {short_month(term.month(term.length - 1))}"
}

pub fn spike_start(term: Term, spike: Spike) -> Text {
  match spike.when {
    :once(day) => "Once, on {date(day)} {day.year}, {clock(spike.start)}"
    :monthly(day) if not term.is_one_month() => "Monthly, on day {day}, {clock(spike.start)}"
    :monthly(day) => {
      only = Date.of(term.first.year, term.first.month, day)
        else return "Day {day}, which this month doesn't have"

      "{date(only)}, {clock(spike.start)}"
    }
  }
}

// What a spike's entry says of the months that it doesn't happen in, if it needs to.
pub fn skipped(term: Term, spike: Spike) -> Text? {
  months = spike.skipped(term.months())
  if months.size == term.length { return "It doesn't begin in the term, so it isn't counted." }
  :monthly(day) = spike.when else return none
  match months {
    [] => none
    [only] => "Skips {month(only)}, which has no day {day}."
    else => "Skips the {months.size} months that have no day {day}."
  }
}

pub fn overrun(minutes: Int, term: Term) -> Text {
  "Runs {duration(minutes)} past the {period_of(term).noun}'s end, and that part isn't counted."
}

// What all the bursts add between them. `open_at` is the open month's place in the term.
pub fn together(effect: Effect, term: Term, open_at: Size, sum: Sum) -> Text {
  is_lifted = effect.lifts.any(lift => lift != 0)
  by = rate(effect.lifts[open_at])
  if term.is_one_month() {
    if not is_lifted { return "Daily traffic alone sets the billed reading." }
    lift = "Together, the bursts lift the billed reading by {by}"
    cost = effect.cost else return "{lift}."
    return "{lift} and the {sum.noun} by {euros(cost)}."
  }

  if not is_lifted { return "Daily traffic alone sets every billed reading." }
  lift = "Together, the bursts lift {month(term.month(open_at))}'s billed reading by {by}"
  cost = effect.cost else return "{lift} and the sum of the term's by {rate(effect.lifts.sum())}."
  "{lift} and the term's total by {euros(cost)}."
}
