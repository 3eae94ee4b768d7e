# Bandwidth Bills by Percentile

This page is for a hosting reseller whose supplier measures traffic every five minutes, throws away
the month's top five percent of those readings, and bills the tallest that's left. You describe your
traffic and enter your quotes. The page shows which commitment is cheapest over the whole term,
which bursts are free, and what moving or slowing the nightly backup would save.

## Running it

The page runs in the browser, with no server. It's written in Stet, whose pages are experimental,
and it has only been tried in Chromium.

    stet run --watch    # serves it at http://127.0.0.1:8080 (needs Node 22.15 or later)
    stet test           # runs the tests, some of them in Chromium
    stet prove          # proves the claims
    stet release        # writes the site to site/dist, to be served at the top of a site

## Choosing a commitment

1. Set the term, and describe your daily traffic, your backup, their growth and any spikes. If the
   backup has to keep to certain hours, switch on its window.
2. Enter each offer that you've been quoted. The summary at the top names the cheapest, and "Month
   by month" gives its bills and marks the months that are above it.
3. Open a month to see it in time order and by height. Point at a reading, or use the arrow keys, to
   see what it's made of, and click a day to open it.
4. Try another schedule for the backup by dragging it, moving the sliders, picking a square of the
   map or pressing "Fit to window". Adopt this trial if you like its total.

The "…" menu copies a link to your numbers, and downloads the open month's readings as CSV.

## An example

The page first opens on made-up numbers, and "Start again from the example" in the menu brings them
back. Starting from those, these steps give the same figures on any date.

1. Enter 1 for "Term", 100 for "Weekday peak", "Weekend peak" and "Quietest", and 0 for "Varies by".
   Enter 360 for "Size", and 400 for "Speed" and "Fastest possible". The backup now adds 400 Mbps
   for two hours a night, which is more than five percent of the month, so **500 Mbps** is billed.
2. Press "Add offer". Enter "My quote" as the supplier, 300 as the commitment, 150 as its price and
   0.50 as the excess price, and save it. The summary says "Commit to 300 Mbps with My quote", for
   **€250.00**. That's €150 plus 200 Mbps of excess at €0.50.
3. Look under "Which bursts are free?". The backup **adds €155.00**, and "Concert tickets" is
   **free**.
4. The summary also says "Run the backup at 34 Mbps from 21:00, and the cheapest total falls by
   €129.50." Press "Show me" and then "Adopt this schedule". Now **134 Mbps** is billed, and the
   cheapest is 100 Mbps with Atlantic Peering, for **€120.50**.

## What's proved and what's only tested

A rule below that begins with **Proved** holds for every input on which the calculation gives an
answer. The names in brackets are its files in site/src/rules. The other sentences aren't proved.

That the page gives the calculations your saved numbers and the largest backup, and draws their
answers and warnings, is only tested. The tests read back the figures, tables and drawings for a
month that's worked out by hand in site/src/helpers.tests, and for terms that begin with it. They
also try the example above, two tabs at once, older saves, the order of equal readings, the CSV, and
the largest plan over 36 months, to see that no sum is too large to hold.

The speed was measured by hand, in Chromium on four cores. With 36 months, 20 spikes and 20 offers,
an entered number is drawn in 0.1 to 0.3 s, and a change of the window in 0.1 s. The map follows a
number in about 2 s, and the verdicts in 1 s, or 5 s if every spike lasts all month. Both are marked
as out of date meanwhile.

## The rules

Check the rules for readings and for offers against any new contract, since SPEC.md leaves some of
them open.

### Readings

- **Proved:** A month has 288 readings a day, leap years included. Each is the sum of the daily
  traffic, the backup and the spikes, and those sums are ranked. (calendar, month, ranking)
- **Proved:** Five percent of them are thrown away, rounded down to 403, 417, 432 or 446. They're
  the month's own tallest, and the tallest that's left is billed. Taking traffic away never raises
  it. (percentile, ranking)
- **Proved:** Each month is ranked alone, so the totals use the reading that you see when you open
  it. (load)
- The billed reading is shown to two decimals, but the bill uses its exact value.
- All times are in UTC, including the window's, so the clock changes add or remove no readings.

### The term and its traffic

- A term lasts 1 to 36 months, and ends by December 9999.
- Every chart and figure of readings is for the open month, and no total depends on which that is.
  It starts as the first and isn't saved. It keeps its place when the term moves, and gives way to
  the first while the term is too short for it.
- **Proved:** Daily traffic stays within your percentage, give or take half an Mbps, of a curve
  between the month's lowest and highest rates. (daily)
- The curve reaches each peak on its own days, and a given month always varies in the same way. It's
  a model, and no forecast.
- Daily traffic and the backup's size each grow by -20% to 20% a month, given to one decimal. Spikes
  and the backup's speed don't grow.
- **Proved:** Growth is compounded from the first month's typed numbers, and rounded once to a whole
  Mbps or GB, with a half going up. A number stops at its limit, and the month that the notice names
  is the first that would pass it. (growth, traffic)
- A spike happens once or monthly. Its entry says if it skips months that lack its day, or doesn't
  begin in the term.
- **Proved:** Each run of a spike that begins in the term sends its rate for as long as it lasts,
  even into later months and on top of its next run. It's cut off at the term's end, by just the
  time that it's said to run past. A run that begins before the term isn't counted. (spike, run,
  traffic)

### Offers

- An offer has a monthly price and a setup fee in whole cents, and a price of up to four decimals
  for each Mbps above its commitment. That price is shown with two decimals or as many more as it
  needs, and "1,000" is refused there as ambiguous. A blank setup fee is 0.
- There's one direction of traffic, no VAT and no limit on the port's speed.
- **Proved:** A total is the setup fee plus the months' bills. Each month's excess is rounded once
  to the nearest cent, with a half going up. A reading within the commitment costs just its price,
  and a lower reading never costs more. (offer)
- **Proved:** The offer that's picked has the lowest total, and a tie goes to the larger commitment.
  It stays cheapest over the range of readings in which it's said to hold, and one more percent, up
  to 100, would reach a cheaper one. (offer)
- That range is only given for a term of one month, where it and the chart of offers count setup
  fees.
- Until there are offers, the sum of the billed readings stands for the total.

### Free bursts

- **Proved:** What a burst is said to add to each billed reading, and to the cheapest total, is what
  deleting it would take off. If that saves nothing, it's "Shared" only if it would save money once
  some other bursts were gone, and "Free" only if it never would. (bursts, burst, removals,
  shared_cost)
- **Proved:** That's always settled with up to seven spikes in one month, five in up to 12 months,
  or four in a longer term. (bursts)
- With more, the search may reach its limit and call a burst "Free alone". Twenty ordinary spikes
  are all settled in the tests.
- A spike that runs past the term's end says so in its entry and its row, and "Free" then reads
  "Free this term" or "Free this month".

### The backup and its window

- The backup runs every night, and each month is billed as if its own size had always run, so the
  run that passes its end is balanced by the one that passes its start. A run of more than a day
  overlaps the next. One schedule serves the whole term, so it's judged by the largest backup.
- **Proved:** The backup runs at its speed from its start until it's all sent, and each day's
  readings hold exactly that month's size, on any schedule. (backup, month)
- A window opens and closes to the minute, and may pass midnight. It's 22:00 to 06:00 each time that
  it's switched on, equal times are refused with a notice, and the example has none.
- **Proved:** A schedule earns a warning exactly when, in some month, it's faster than "Fastest
  possible", takes more than 24 hours, or is outside the window. To be inside, it has to start at or
  after the opening and end by the closing that follows. One with no warning never sends faster than
  is possible, or while the window is closed. A backup of 0 GB earns none. (fault, backup,
  backup_window, traffic)
- A schedule or a trial that has a warning is never moved. It's billed as it is, and can be adopted.

### Other schedules

- The map has a square for each whole hour at up to 14 speeds, and those outside the window are
  blank. With a window, the page also tries the fitted schedule, and each of the map's speeds from
  the opening. A schedule that isn't tried may be much cheaper.
- **Proved:** A trial or a square is billed just as your own schedule would be. (load, survey)
- **Proved:** No schedule that's suggested, fitted or can be picked on the map would earn a warning.
  The map's speeds begin at "Fastest possible", and there are none only if the backup needs more
  than a day at that. Each one that a window has room for is tried. (fault, survey, suggestion)
- **Proved:** "Fit to window" starts at the opening, at the lowest whole speed that ends in time.
  (backup_window)
- **Proved:** The suggestion is the tried schedule with the lowest total, then the lowest sum of
  billed readings, and then the highest speed. There is one whenever some schedule can be run,
  inside any window. (suggestion)
- A tie after that goes to the start that's nearest to yours.
- **Proved:** Once there's a suggestion, you're advised to take it exactly when it saves something
  or your schedule has a warning. Any reason that's given is true, and the saving or the extra cost
  is the difference between the two totals. (backup_advice)
- A reason is only given if no money is saved. It's the window if that applies, then the speed, and
  then the length. Until there are offers, the summary gives no cost, and only advises you if your
  schedule has a warning.
- **Proved:** You're told that the backup can't finish exactly when no possible schedule would end
  inside the window, or within a day if there's no window. The speed that's then said to be needed
  is the lowest whole one that would do. (backup_advice, backup_window, backup)
- Nothing is then suggested, and "Fit to window" is disabled.

### Entering numbers

- Each number's limits are checked whenever it's typed, loaded or read from a link. A traffic number
  is read in the digits 0 to 9, and only a comma can mark its thousands. A refused number or an
  unfinished time gives way to the one before it, with a notice.
- **Proved:** Changing the schedule, the window, a spike or an offer changes none of your other
  numbers. A valid spike or offer is only refused when it would add to a full list of 20. (plan)
- **Proved** in site/src/trial.stet: Adopting a trial saves nothing but a schedule. That it's the
  one that you tried is only tested.
- A click straight after typing takes the entry, and then works the control that was pressed. So
  "Show me" and "Try the best" wait for the new suggestion, and try nothing if none is then offered.
  A square that the new numbers rule out isn't tried either.
- If another tab changes a spike or an offer that you're editing, the dialog says so, and offers to
  save yours as a new one. Of two that are exactly alike, editing either changes the first.
- The browser asks before you leave with typing that isn't saved, but Escape closes a dialog and
  drops what you typed without asking.

### Saving, links and earlier numbers

- Each change is saved in the browser. Undo takes back the last 200, until you leave the page or
  another tab changes your numbers.
- **Proved:** A link reads back as the numbers that went into it. (export)
- **Proved** in site/src/app.stet: A link, "Start again" or "Bring back my earlier numbers" only
  replaces your numbers once you've said yes, or the page has found nothing to lose. The browser
  must also have taken an exact copy of any readable numbers that were found. Finding them, and
  bringing them back, are only tested.
- There's nothing to lose if your numbers are the example or the very same ones. If the browser
  won't keep the copy, a notice says so, and nothing is replaced.
- The copy is kept for every tab, and the menu offers it until a later copy takes its place. So
  bringing it back twice swaps your numbers back again.
- A save that can't be read gives way to the example, and your next change replaces it without
  asking. Agreeing to replace it loses it, and leaves the earlier copy alone.
- The notice of a damaged link stays until you dismiss it or your numbers give way to others, which
  includes Undo, Redo and another tab's change.
- Older saves and links open with the same bills and no window. Those from before there were terms
  open as one month, with monthly spikes and no growth or setup fees.

### Known limits

- Going back to an earlier release loses what it doesn't know. The one before windows drops the
  window at its first change, with no notice. Older ones show the example with a notice, and their
  first change replaces all of your numbers.
- On paper without background graphics, the map has no squares, and "Month by month" has only the
  open month's bars. The other bars vanish in a high-contrast theme too.

## The code

Everything is under site/src.

| Where | What it holds |
|-|-|
| rules/ | The calculations and their claims, with no vars or views. The longer lemmas are in its proofs/. |
| state.stet | The saved plan, its totals, Undo and the open month. |
| squares.stet, verdicts.stet | The map and the verdicts, which are made in workers by background.stet. |
| advice.stet, trial.stet | The advice on the backup that's due, and the schedule that's being tried. |
| replacing.stet | Opening a link, starting again, and keeping and bringing back the earlier numbers. |
| sharing.stet | Copying a link, and downloading the CSV. |
| damaged_link.stet, refusals.stet | The notices that something wasn't done. |
| pressing.stet | Holding an entry back until the click that ends it. |
| words.stet, term_words.stet | The wording of quantities, and the wording that depends on the term. |
| drawing.stet, views/ | The charts' geometry, and the panels with their styles. |

Tests are beside the code that they check, or in a file that's named for their subject. They share
helpers.tests. A spec function or a slow model is kept apart from the code that it checks, even
where the two look alike.

The tables, dialogs, menu, toasts, tooltips, icons and undo are Stet's own parts. These were left:

- extra/zoomable enlarges a picture, but opening a day has to draw more readings and new labels.
- widgets/range_slider has two thumbs, which would suggest that a backup's end is set apart from its
  speed.
- extra/data_table draws the three tables, but not the map, which is a chart with nothing to sort.
