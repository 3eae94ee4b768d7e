// The plan that's saved in the browser, its totals, and the month of its term that's open.
import storage
import time
import extra/undo { History }
import ./damaged_link
import ./rules/backup { Backup, Schedule }
import ./rules/daily { Daily }
import ./rules/fault { faults_of }
import ./rules/growth { Growth }
import ./rules/load { billed_on, loads_of }
import ./rules/offer { Offer, amount_owed, cheapest }
import ./rules/plan { Plan, example }
import ./rules/ranking { Ranking }
import ./rules/spike { Spike }
import ./rules/term { MonthCount }
import ./rules/units { MinuteOfDay }
import ./term_words { sum_for }

var this_month = time.date(Clock.now()).year_month()

// The place in the term of the month that was last opened.
var opened: Size = 0

var history = History<Plan>.new(max_steps: 200)

live store = storage.slot("plan", example(@this_month), on.outside_change: follow_other_tab())

pub live can_undo = @history.can_undo()
pub live can_redo = @history.can_redo()

pub live is_unreadable = @store.is_unreadable
pub live example_plan = example(@this_month)
pub live plan = @store.value
pub live traffic = @plan.traffic
pub live offers = @plan.offers
pub live backup_window = @plan.window
pub live term = @traffic.term
pub live largest_backup = @traffic.largest_backup()
pub live does_backup_vary = @traffic.backup_in(@term.length - 1) != @traffic.backup
pub live faults = faults_of(@largest_backup, @backup_window)
pub live loads = loads_of(@traffic)
pub live billed_by_month = billed_on(@loads, @traffic.backup.schedule)
pub live chosen_at = cheapest(@offers, @billed_by_month)
pub live chosen: Offer? = @chosen_at.map(at => @offers[at])

// What the map's squares and the suggestion are compared with.
pub live amount_now = amount_owed(@offers, @billed_by_month)

// Whether the page speaks of a bill or of a total.
pub live sum = sum_for(@term, @offers)

// These are of the open month, and no total depends on them.
pub live open_at = @term.place_or_first(@opened)
pub live month_traffic = @traffic.in_month(@open_at)
pub live month = @month_traffic.month
pub live ranked = Ranking(@month_traffic.readings())
pub live billed = @ranked.billed()

pub fn open_month(at: Size) { @opened = at }

fn change<R: Owned>(make_change: pure fn(edit Plan) -> R) -> R {
  before = copy @store.value
  outcome = @store.change(make_change)
  if @store.value != before { @history.record(before) }
  outcome
}

// Undoing past a change that another tab made would erase it, so the history ends there.
fn follow_other_tab() {
  @history.clear()
  damaged_link.take_down_notice()
}

fn restore(other: Plan) {
  @store.set(other)
  damaged_link.take_down_notice()
}

pub fn undo() {
  var restored = copy @store.value
  if @history.undo(edit restored) { restore(restored) }
}

pub fn redo() {
  var restored = copy @store.value
  if @history.redo(edit restored) { restore(restored) }
}

pub fn reread_plan() { @store.read_again() }

// This asks nothing and keeps no copy, so call it by way of replacing.stet.
pub fn replace_plan(other: Plan) {
  change(it => it = copy other)

  // The example stands in for a save that can't be read, so taking it isn't seen as a change.
  if @is_unreadable { @store.set(other) }
  damaged_link.take_down_notice()
  @opened = 0
}

pub fn change_daily(make_change: pure fn(edit Daily)) {
  change(it => make_change(edit it.traffic.daily))
}

pub fn change_backup(make_change: pure fn(edit Backup)) {
  change(it => make_change(edit it.traffic.backup))
}

pub fn set_daily_growth(growth: Growth) { change(it => it.traffic.daily_growth = growth) }

pub fn set_backup_growth(growth: Growth) { change(it => it.traffic.backup_growth = growth) }

pub fn reschedule(schedule: Schedule) { change(it => it.reschedule(schedule)) }

pub fn switch_window(is_on: Bool) { change(it => it.switch_window(is_on)) }

// Returns false if the window's times would be equal.
pub fn move_window(opens: MinuteOfDay? = none, closes: MinuteOfDay? = none) -> Bool {
  change(it => it.move_window(opens, closes))
}

// This and `put_spike` return false if there's no room.
pub fn put_offer(original: Offer?, offer: Offer) -> Bool {
  change(it => it.put_offer(original, offer))
}

pub fn remove_offer(offer: Offer) { change(it => it.remove_offer(offer)) }

pub fn put_spike(original: Spike?, spike: Spike) -> Bool {
  change(it => it.put_spike(original, spike))
}

pub fn remove_spike(spike: Spike) { change(it => it.remove_spike(spike)) }

pub fn step_month(months: Int) {
  first = @term.first.plus_months(months) else return
  _ = change(it => it.set_term(first, it.traffic.term.length))
}

// Returns false if the term would pass the calendar's end.
pub fn set_length(length: MonthCount) -> Bool {
  change(it => it.set_term(it.traffic.term.first, length))
}
