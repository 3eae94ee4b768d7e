// A burst of traffic such as a customer's sale or a migration, and its runs in a term.
import json { Json }
import time { Date, YearMonth }
import ./calendar
import ./run { Minutes, Run, Runs }
import ./term { max_months, minutes_in }
import ./units { Mbps, Megabits, MinuteOfDay, Name, minutes_per_day }

pub type When = monthly(time.Day) | once(Date)
pub When is Json

// `rate` comes on top of all other traffic.
pub data Spike { name: Name, when: When, start: MinuteOfDay, minutes: Minutes, rate: Mbps }

pub Spike is Json {
  version = 2
  fn upgrade(take old: SpikeV1) -> Spike {
    Spike {
      name: old.name,
      when: :monthly(old.day),
      start: old.start,
      minutes: old.minutes,
      rate: old.rate,
    }
  }
}

// Older saves and links hold this, which happens every month.
data SpikeV1 { name: Name, day: time.Day, start: MinuteOfDay, minutes: Minutes, rate: Mbps }
pub SpikeV1 is Json

// The day on which a run begins in this month, if one does.
pub fn Spike.day_in(self, month: YearMonth) -> time.Day? {
  claim every day in 1..=31 {
    (result == day)
      == (Date.of(month.year, month.month, day) is some(date)
        and (@when == :monthly(day) or @when == :once(date)))
  }

  match @when {
    :monthly(day) => if day <= calendar.day_count(month) { day } else { none }
    :once(date) => if date.year == month.year and date.month == month.month {
      date.day
    } else {
      none
    }
  }
}

// The months in which no run begins.
pub fn Spike.skipped(self, months: [YearMonth]) -> List<YearMonth> {
  claim result.size + @starts(months).size == months.size

  months.filter(month => @day_in(month) is none)
}

// When each run begins. Here `months` are a term's, and minutes count from the start of the first.
pub spec fn Spike.starts(self, months: [YearMonth]) -> [Int] {
  claim result.size <= months.size
  claim every start in result { 0 <= start < minutes_in(months) }

  last = months.last() else return []
  earlier = months[..months.size - 1]
  day = @day_in(last) else return @starts(earlier)
  @starts(earlier) + [minutes_in(earlier) + (day - 1) * 24 * 60 + @start]
}

// A long run can reach the next one, and then they add up.
pub spec fn Spike.sent_in_minute(self, months: [YearMonth], minute: Int) -> Megabits {
  @starts(months).sum(start => if start <= minute < start + @minutes { @rate * 60 } else { 0 })
}

// Its rate for the length of each run, or for as much of that as comes before the minute `end`.
pub spec fn Spike.sent_before(self, months: [YearMonth], end: Int) -> Megabits {
  @starts(months).sum(start => @run_sent_before(start, end))
}

spec fn Spike.run_sent_before(self, start: Int, end: Int) -> Megabits {
  @rate * 60 * min(@minutes, max(end - start, 0))
}

pub spec fn Spike.minutes_past_end(self, months: [YearMonth]) -> Int {
  @starts(months).sum(start => max(start + @minutes - minutes_in(months), 0))
}

fn Spike.run_starts(self, months: [YearMonth]) -> List<Int> {
  claim result == @starts(months)

  var starts = List<Int>(), elapsed = 0
  for at, month in months {
    invariant elapsed == minutes_in(months[..at]) and starts == @starts(months[..at])

    if @day_in(month) is some(day) { starts.push(elapsed + (day - 1) * minutes_per_day + @start) }
    elapsed += calendar.day_count(month) * minutes_per_day
  }

  starts
}

// The runs that reach into the month at `at`, whether they begin in it or in an earlier one.
pub fn Spike.runs_during(self, months: [YearMonth], at: Size) -> Runs {
  require at < months.size <= max_months
  spec from = minutes_in(months[..at])
  spec to = minutes_in(months[..at + 1])
  claim every minute in 0..to - from {
    result.sum(run => run.sent_in_minute(minute)) == @sent_in_minute(months, from + minute)
  }

  claim result.sum(run => run.sent_before(to - from))
    == @sent_before(months, to) - @sent_before(months, from)

  (begins, ends) = (length_of(months[..at]), length_of(months[..at + 1]))
  var runs = List<Run>()
  starts = @run_starts(months)
  for i, start in starts {
    invariant runs.sum(run => run.sent_before(ends - begins))
      == starts[..i].sum(it => @run_sent_before(it, ends))
        - starts[..i].sum(it => @run_sent_before(it, begins))

    if start < ends and begins < start + @minutes {
      runs.push(Run { start: start - begins, minutes: @minutes, rate: @rate })
    }
  }

  runs
}

// How long it runs on after the term's end.
pub fn Spike.overrun(self, months: [YearMonth]) -> Int? {
  claim (result else 0) == @minutes_past_end(months) and result != 0

  end = length_of(months)
  minutes = @run_starts(months).sum(start => max(start + @minutes - end, 0))
  if minutes > 0 { minutes } else { none }
}

// Nothing is sent before the term, and what isn't sent by its end is the overrun.
pub proof fn each_minute_is_sent_or_told(spike: Spike, months: [YearMonth]) {
  claim spike.sent_before(months, 0) == 0
  claim spike.sent_before(months, minutes_in(months))
    == spike.rate * 60
      * (spike.starts(months).size * spike.minutes - spike.minutes_past_end(months))

  runs_add_up(spike, spike.starts(months), minutes_in(months))
}

proof fn runs_add_up(spike: Spike, starts: [Int], end: Int) {
  require every start in starts { start < end }
  claim starts.sum(start => spike.run_sent_before(start, end))
    == spike.rate * 60
      * (starts.size * spike.minutes - starts.sum(start => max(start + spike.minutes - end, 0)))

  if starts.size > 0 { runs_add_up(spike, starts[..starts.size - 1], end) }
}

fn length_of(months: [YearMonth]) -> Int {
  claim result == minutes_in(months)

  months.sum(month => calendar.day_count(month) * minutes_per_day)
}
