# Bandwidth Bills by Percentile

A calculator for a hosting reseller who's billed on the busiest five-minute reading of the month,
after the top five percent are thrown away. It shows which bursts are free, which commitment is
cheapest over a whole term, and what moving or slowing the nightly backup would save. It runs in the
browser, with no server. It's written in Stet, whose pages are experimental, and has only been tried
in Chromium.

    stet run --watch    # serves it at http://127.0.0.1:8080 (needs Node 22.15 or later)
    stet test           # runs the tests, some of them in Chromium
    stet prove          # proves the claims
    stet release        # writes the site to site/dist, to be served at the top of a site

## Using it

It opens on an example. Your changes are saved in the browser, and Undo takes back the last 200 of
them, until you leave the page or another tab changes your numbers. The browser asks before you
leave with typing that isn't saved.

1. Set the term, and describe your daily traffic, your backup, their growth and any spikes. If the
   backup has to keep to certain hours, switch on its window.
2. Enter each commitment that you've been quoted. The page picks the lowest total, and gives each
   month's billed reading and bill under it. For a term of one month, it says how far the billed
   reading can move before another one is cheaper.
3. Open a month to see it in time order and by height. Point at a reading, or use the arrow keys, to
   see what it's made of. Click a day to open it.
4. Drag the backup, use the sliders, pick a square of the map or press "Fit to window" to try another
   schedule. Adopt it if you like the total.

The "…" menu copies a link to your numbers, or downloads the open month's readings as CSV. Once
you've agreed to a link or "Start again", it also has "Bring back my earlier numbers".

## The rules, and what's proved

These rules are proved of the page's calculations, for every input on which they give an answer. That
the page uses them rightly is only tested, as the next list says. The names in brackets are files in
site/src/rules.

- **The number of discarded readings is exact.** A month has 288 readings for each of its days, leap
  years included, and the most whole readings that fit in five percent are thrown away. That's 403,
  417, 432 or 446. They're the month's own readings, and none that's kept is taller than any of
  them. (calendar, percentile, ranking)
- **The billed value is one of the readings.** It's the tallest that's left once those are thrown
  away. Taking traffic away never raises it. (ranking, percentile)
- **Each month is ranked alone.** A month adds to the totals the same billed reading that it has
  when you open it. (load)
- **Overlapping traffic is added before ranking.** Each reading is the sum of the daily traffic, the
  backup and the spikes of its five minutes, and it's those sums that are ranked. (month, ranking)
- **A spike that begins in the term is counted once, up to the term's end.** On each of its dates, it
  sends its rate for just as long as it lasts. The time that it's said to run past the end is exactly
  what's left out. A run that begins before the term isn't counted at all. (spike, run, traffic)
- **Growth is exact.** Each month's daily rates and backup size are the typed ones, compounded and
  then rounded once, with a half going up. They stop at their limits, and the month that's named for
  passing a limit is the first that would. (growth, traffic)
- **Rescheduling never changes how much a backup sends.** It runs at its speed from its start until
  it's all sent, and each day's readings hold exactly that month's size. A new schedule changes none
  of your other numbers. (backup, month, plan)
- **A trial, or a square of the map, is billed just as your own schedule would be.** The suggestion
  has the lowest total of the schedules that are tried, can be run and are inside any window, and of
  those the lowest sum of billed readings. A window hides none of the map's speeds that it has room
  for. A schedule that wasn't tried may be much cheaper. (load, survey)
- **Every schedule on the map can be run, in every month.** It takes 24 hours at most, and never
  sends faster than "Fastest possible", which is the map's first speed. The map has no speeds only
  when the largest backup needs more than a day at that one. The speed that's then said to be needed
  is the lowest whole one that would do. (survey, backup)
- **A backup or a trial earns a warning about its speed exactly when it's too fast or takes more than
  a day** in some month, and never at a size of 0. Without a warning, it never sends faster than
  "Fastest possible". (backup, traffic)
- **A schedule that's suggested, fitted or can be picked on the map sends nothing while the window is
  closed,** and is never faster than "Fastest possible", in any minute of any month. The fitted one
  starts at the opening, and nothing slower is inside the window. The fit only fails when no possible
  schedule is inside it, and the speed that's then said to be needed is the lowest whole one that
  would do. (backup_window, survey)
- **If your schedule can't be run or is outside the window, the page finds a true reason,** and it
  finds none otherwise, or at a size of 0. If some schedule can be run, inside any window, there's a
  suggestion. (survey)
- **A backup or a trial earns the window's warning exactly when it's outside,** which is when it
  sends something while the window is closed, in some month. Switching the window or changing its
  times changes none of your other numbers. (backup_window, traffic, plan)
- **No offer that you've entered has a lower total than the one that's picked,** and a tie goes to
  the larger commitment. For a term of one month, that stays true over the whole range in which the
  offer is said to hold. One more percent, up to 100, would reach a cheaper offer. (offer)
- **A total is exactly the setup fee plus the months' bills.** A month's excess comes from the exact
  price and the exact reading, and is rounded once, to the nearest cent, with half a cent going up. A
  reading within the commitment costs just the commitment's price, and a lower reading never costs
  more. (offer)
- **Daily traffic stays near a curve that keeps between the month's lowest and highest rates.** Each
  reading is within your percentage of that curve, give or take half an Mbps. (daily)
- **Each burst's verdict is true.** What it's said to add to each month's billed reading, and to the
  cheapest total, is what deleting it would take off. If that saves nothing, it's "Shared" only if it
  would save something once some other bursts were gone, and "Free" only if it never would. None is
  left unsettled, as "Free alone", with up to seven spikes in one month, five in up to 12 months, or
  four in a longer term. (bursts, burst, removals, shared_cost)
- **Adding, editing or removing a spike or an offer changes none of your other numbers.** A valid one
  is refused only when it would add to a full list. (plan)
- **A link reads back as the numbers that went into it.** (export)

Three rules are proved of the page itself:

- **A link, "Start again" or bringing back only replaces your numbers once you've said yes,** or the
  page has found nothing of yours to lose. Finding that is only tested. It doesn't protect a save
  that can't be read, which your next change replaces without asking. (app.stet)
- **They only replace your numbers once the browser has taken an exact copy** of any readable ones
  that the page has found to lose. Finding those, and bringing the copy back, are only tested.
  (app.stet, earlier.stet)
- **Adopting a trial only saves by way of the step that changes the schedule.** (trial.stet)

The proofs stop there. These are only tested:

- That the page gives the calculations your saved numbers, and shows their answers. That includes
  that no total depends on the open month, and that the warnings, the map, the fit and the
  suggestion go by the largest backup. The tests read back the figures, tables and drawings for a
  month that's worked out by hand, in site/src/helpers.tests, and for terms that begin with it.
- How much a trial or the suggestion is said to save, or to cost extra, and that the schedule that's
  adopted is the one that you tried.
- That each change is saved in the browser, and that Undo takes it back.
- That the earlier numbers stay until you agree to replace others, whatever two tabs do.
- That a click straight after typing isn't lost, which is tried on buttons, labels, the switch, the
  sliders, a square and the charts.
- That the map and the verdicts are made again after a change, and marked until they are.
- That each warning and notice is drawn when it's due, and that the months above the commitment are
  marked.
- That the map has slower speeds than "Fastest possible", and that it and the summary offer only
  schedules that were tried and can still be run.
- That the window gets the times that you enter, that the night's chart shows it, and that the map
  is blank outside it.
- That the summary and the map offer the suggestion when it saves money, or when your schedule can't
  be run or is outside the window.
- That older saves and links open with the same bills and no window, and the oldest as one month.
- That no sum is too large to hold, which is tried on the largest plan over 36 months.
- The shape of the daily curve, that it reaches each peak on the right days, and that readings vary.
- That twenty ordinary spikes all get a settled verdict, in a month and in a year.
- Which of two equal readings ranks first, which of two equal schedules is nearer, and the CSV.

The speed was measured by hand, in Chromium on four cores. With 36 months, 20 spikes and 20 offers,
an entered number is billed and drawn in 0.1 to 0.3 s. The map follows in about 2 s, and the verdicts
in 1 s, or 5 s if every spike lasts all month. A change of the window is drawn in 0.1 s, map and all.

Each number's limits are in its type, and are checked at run time as it's typed, loaded or read from
a link. The tests read what you're told when one is refused.

## Other rules and assumptions

The brief leaves these open. Check the first three against any new contract.

- Months and times are in UTC, so the clock changes in March and October add or remove no readings.
- Five percent is rounded down to whole readings, and the billed reading isn't rounded at all. It's
  shown to two decimals, and the bill uses its exact value.
- An offer is a monthly price in whole cents, plus a price of up to four decimals for each Mbps above
  the commitment. That's shown with two decimals, or as many more as it needs, and "1,000" is
  refused there, as it could be two numbers. There's one direction of traffic, no VAT and no limit
  on the port's speed.
- A term lasts 1 to 36 months, and ends by December 9999. An offer's total is its setup fee, in whole
  cents, plus each month's bill. A blank setup fee is 0. The range in which an offer holds is only
  given for a term of one month, where it and the chart of offers count setup fees.
- The charts of readings, the CSV and every figure about readings are of the open month. That's the
  first until you open another. It keeps its place in the term when the term moves, gives way to the
  first while the term is too short for it, and isn't saved.
- Daily traffic and the backup's size each grow by -20% to 20% a month, with one decimal. The first
  month is as typed. Later ones are compounded exactly from that, and rounded once to a whole Mbps
  or GB, with a half going up. One that would pass its field's limit stays there, with a notice.
  Spikes and the backup's speed don't grow.
- The backup runs every night, and each month is billed as if its own size had always run. So a run
  that passes the month's end is balanced by the one that passes its start. A run of more than a day
  overlaps the next.
- One schedule serves the whole term, so the 24-hour limit, the speed that's needed, the warnings
  and the lengths beside the map go by the largest backup.
- A schedule is only suggested, or offered on the map, if it's no faster than "Fastest possible" and
  takes 24 hours at most. If there's none, the summary and the map give the lowest whole speed that
  would finish within a day.
- A speed of your own is billed as typed, with a warning if it's above "Fastest possible" or takes
  more than a day. A trial has the same warnings, and can still be adopted. A backup of 0 GB has none.
- The backup can have a window, which opens and closes to the minute and may pass midnight. It's
  22:00 to 06:00 each time that it's switched on, and equal times are refused with a notice. A
  schedule is inside it if, in every month, a run starts at or after the opening and ends by the
  closing that follows.
- The window never moves your schedule or a trial. One that's outside it has a warning, is billed as
  it is, and can still be adopted. A backup of 0 GB is never outside.
- "Fit to window" tries the run that starts at the opening, at the lowest whole speed that gets the
  largest backup done in time. If that's above "Fastest possible", no schedule fits. The button is
  then disabled, nothing is suggested, and the summary and the map give the speed that the window
  needs, in place of the one that a day needs.
- With a window, the map's squares that are outside it are blank and can't be picked.
- If your schedule is outside the window, is too fast or takes more than a day, the suggestion is
  offered even when it saves nothing. The summary then gives the first of those reasons that's true,
  and says what the suggestion costs extra, once there are offers.
- A spike happens monthly or once. Only a run that begins in the term counts, and a monthly spike
  skips months that lack its day. Its entry says so in both cases. What passes a month's end is
  added into the following months, on top of the spike's next run if it reaches that.
- A spike is cut off at the term's end. Its entry and its row among the bursts say how long it runs
  on, and "Free" then reads **Free this term**, or **Free this month** if the term is one month.
- Daily traffic varies in the same way each time for a given month. It's a model, and no forecast.
- A burst is **free** if the cheapest total would be the same without it. Its cost is **shared** if
  that's only because other bursts would hold the total up in its place, so that removing it would
  save money once some of them were gone. Until there are offers, the sum of the billed readings
  stands for the total.
- Twenty other bursts can be removed in a million ways, so the search for a shared cost has a limit,
  which only more than seven spikes can reach in one month. In a term of 2 to 12 months that's more
  than five, and in a longer one more than four. A burst that it couldn't settle is **free alone**.
- Of two offers with the same total, the larger commitment is picked.
- The suggestion is the best of the schedules that are tried. Those are the map's squares, which are
  each whole hour at up to 14 speeds. With a window, they're the squares that are inside it, the
  fitted schedule, and each of the map's speeds from the opening, if that's inside. Other schedules
  may do better. Of two with the same total, it's the one whose billed readings have the lower sum,
  then the faster, and then the one that starts nearer to yours.
- The map and the verdicts follow a change a moment later, and are marked as out of date meanwhile.
- Saves and links from before there were terms open as one month, with no growth, no setup fees and
  monthly spikes. Those from before there were windows have none, and nor does the example.
- When you agree to replace your numbers, they're kept in the browser, for every tab, in place of
  any that were kept before. Bringing them back replaces yours as a link does, so doing it twice
  swaps them again. There's no question if yours are the example or the very same numbers, and
  what's kept then stays. It also stays if you replace a save that can't be read, which is then gone.
- If the browser won't keep your numbers, a notice says so, and they aren't replaced.
- The notice of a damaged link stays until you dismiss it, or until your numbers give way to others,
  which includes Undo, Redo and another tab's change.
- A click straight after typing takes the entry, and then works the control that was pressed. So
  "Show me" and "Try the best" wait for the suggestion for the new numbers, and try nothing if none
  is then offered. A square that the new numbers rule out isn't tried either.
- A traffic number that's refused gives way to the one before it, with a notice. It's read in the
  digits 0 to 9, and only a comma can mark its thousands. An unfinished time gives way too.
- If another tab changes a spike or an offer while you're editing it, the dialog says so, and offers
  to save yours as a new one. Of two that are exactly alike, editing either changes the first.
- There can be 20 spikes and 20 offers.
- Going back to an earlier release loses what that release doesn't know. The one from before windows
  drops the window at its first change, with no notice. Older ones show the example with a notice,
  and their first change replaces all of your numbers.
- Escape closes a dialog and drops what you've typed in it, without asking.
- On paper without background graphics, the map has no squares, and "Month by month" has only the
  open month's bars. The other bars vanish in a high-contrast theme too.

## The code

site/src/rules has the rules, with no vars or views, and its proofs/ has the longer lemmas.
state.stet holds the saved plan and the open month, earlier.stet the numbers that were last replaced,
and trial.stet the schedule that's being tried.
The map and verdicts.stet do their work in workers, through background.stet. pressing.stet holds
an entry back until the click that ended it. views/ has the panels, each beside its styles and its
tests.

The tables, dialogs, menu, toasts, tooltips, icons and undo are Stet's own parts. These were left:

- extra/zoomable enlarges a picture, but opening a day has to draw more readings and new labels.
- widgets/range_slider has two thumbs, which would suggest that a backup's end is set apart from its
  speed.
- extra/data_table draws the three tables, but not the map of schedules, which is a chart and has
  nothing to sort or filter.
