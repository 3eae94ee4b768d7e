# Reviews

## 9 January 2027, at fa629c7

No wrong bill, verdict, warning or suggestion was found. There are two small bugs.

"April" is the plan that the cases in TICKET.md start from.

### What was tried

All of it was on the built site, in Chromium.

- 300 random plans of 1 to 4 months, with growth, spikes across a month's end, and mostly a window,
  against a separate minute-by-minute model. Each total, verdict, square, fit, suggestion and window
  warning agreed, as did adopting and undoing. Their traffic didn't vary, so a month that does was
  ranked again from its CSV.
- Odd numbers and names, in three languages, half-typed times, and the years 0 and 9999.
- Damaged links, two links in a row, a link during typing, Back, two tabs, a frozen tab, a save
  that's cut short, and storage that's full or blocked. A tab of the previous release refused to
  save, and so didn't drop a window that a newer tab had set.
- 36 months with 20 spikes and 20 offers, which caught up with a change in under 2 s.

### Bugs

1. **Undo stops after 200 changes, and numbers that a link replaced are then lost.** Save April.
   Open a link to the same plan with a size of 111 GB, and press "Open them". Press "Next month" 200
   times, and then Undo until it's disabled.
   - Right: the size is 360 again. The question said "Undo brings yours back until you leave the
     page", and README.md gives no limit either.
   - Seen: it stays at 111, and nothing says that older steps were dropped.
2. **A press on "Fit to window" can be lost just after typing.** Open April with a window of 22:00 to
   06:00, in a browser of 1,400 by 1,000. Type 720 in "Size", without Enter. Scroll to the very end
   of the page, and click "Fit to window".
   - Right: the trial is 200 Mbps from 22:00.
   - Seen: the button jumps 58 pixels down during the press, and the trial stays at 400 Mbps. A
     second click works, and so did the first with the page scrolled 100 pixels or more further up.

### For the owner to decide

Each of these was seen, and follows README.md or the ticket, or isn't settled by them.

- **A narrow window can hide a much cheaper schedule.** Take April without the sale, with "Fastest
  possible" at 700 and a window of 22:15 to 23:59. No square is left, so the page suggests the fitted
  462 Mbps, which costs €450.00, and once you're on it says "None of these beats your schedule". But
  700 Mbps from 22:15 is inside the window too, and costs €100.00. Should the faster speeds be tried
  from the opening as well?
- **An impossible schedule of your own gets no suggestion if it's cheap.** Take April at 2,000 Mbps,
  with "Fastest possible" at 600 and a window of 22:00 to 23:30. The speed gets its warning, but the
  summary gives €100.00, and the map says "None of these beats your schedule" in green. Should it be
  offered a possible one, as a schedule that's outside the window is?
- **What runs into the term's start isn't counted, and nor is what passes its end.** Take April with
  no backup, and make its only spike 900 Mbps for 48 hours, monthly from noon on the 30th. It's "Free
  this month", and the page picks Small at €100.00. Over two months it picks Large, at €450.00 a
  month. The page says what's cut off at the end, but not that March's run is missing from April.
- **A save that can't be read is replaced without a question.** The page shows the example with a
  notice, and the first change, even "Next month", saves over it. Opening a link does ask, and says
  that Undo brings yours back, but Undo brings the example. The old text stays in the browser's
  storage as "plan.unread", which the page never mentions.
- **The window is in UTC,** which only the footer says. In Irish summer time, a backup that's set by
  UTC to end at 06:00 ends at 07:00 for your customers.
