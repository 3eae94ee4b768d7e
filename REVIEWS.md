# Reviews

## 9 January 2027, at fa629c7

No wrong bill, verdict, warning or suggestion was found. There are two small bugs.

"April" is the plan that the cases in TICKET.md start from.

### What was tried

All of it was on the built site, in Chromium.

- 300 random plans of 1 to 4 months, with growth, spikes across a month's end, and mostly a window,
  against a separate minute-by-minute model. Each total, verdict, square, fit, suggestion and window
  warning agreed, as did adopting and undoing. Their traffic didn't vary, so a month that does was
  ranked again from its CSV.
- Odd numbers and names, in three languages, half-typed times, and the years 0 and 9999.
- Damaged links, two links in a row, a link during typing, Back, two tabs, a frozen tab, a save
  that's cut short, and storage that's full or blocked. A tab of the previous release refused to
  save, and so didn't drop a window that a newer tab had set.
- 36 months with 20 spikes and 20 offers, which caught up with a change in under 2 s.

### Bugs

1. **Undo stops after 200 changes, and numbers that a link replaced are then lost.** Save April.
   Open a link to the same plan with a size of 111 GB, and press "Open them". Press "Next month" 200
   times, and then Undo until it's disabled.
   - Right: the size is 360 again. The question said "Undo brings yours back until you leave the
     page", and README.md gives no limit either.
   - Seen: it stays at 111, and nothing says that older steps were dropped.
2. **A press on "Fit to window" can be lost just after typing.** Open April with a window of 22:00 to
   06:00, in a browser of 1,400 by 1,000. Type 720 in "Size", without Enter. Scroll to the very end
   of the page, and click "Fit to window".
   - Right: the trial is 200 Mbps from 22:00.
   - Seen: the button jumps 58 pixels down during the press, and the trial stays at 400 Mbps. A
     second click works, and so did the first with the page scrolled 100 pixels or more further up.

### For the owner to decide

Each of these was seen, and follows README.md or the ticket, or isn't settled by them.

- **A narrow window can hide a much cheaper schedule.** Take April without the sale, with "Fastest
  possible" at 700 and a window of 22:15 to 23:59. No square is left, so the page suggests the fitted
  462 Mbps, which costs €450.00, and once you're on it says "None of these beats your schedule". But
  700 Mbps from 22:15 is inside the window too, and costs €100.00. Should the faster speeds be tried
  from the opening as well?
- **An impossible schedule of your own gets no suggestion if it's cheap.** Take April at 2,000 Mbps,
  with "Fastest possible" at 600 and a window of 22:00 to 23:30. The speed gets its warning, but the
  summary gives €100.00, and the map says "None of these beats your schedule" in green. Should it be
  offered a possible one, as a schedule that's outside the window is?
- **What runs into the term's start isn't counted, and nor is what passes its end.** Take April with
  no backup, and make its only spike 900 Mbps for 48 hours, monthly from noon on the 30th. It's "Free
  this month", and the page picks Small at €100.00. Over two months it picks Large, at €450.00 a
  month. The page says what's cut off at the end, but not that March's run is missing from April.
- **A save that can't be read is replaced without a question.** The page shows the example with a
  notice, and the first change, even "Next month", saves over it. Opening a link does ask, and says
  that Undo brings yours back, but Undo brings the example. The old text stays in the browser's
  storage as "plan.unread", which the page never mentions.
- **The window is in UTC,** which only the footer says. In Irish summer time, a backup that's set by
  UTC to end at 06:00 ends at 07:00 for your customers.

## 9 January 2027, second review, at 1e6ca87

No wrong figure was found here either. There are two small bugs, and the first is the last review's
lost press in more ordinary places. "April" is the same plan as above.

### What was tried

This looked where the last review didn't, on the released site in Chromium.

- 120 random plans of 1 to 13 months with a daily curve, against a separate model. The months, the
  offers' table, the range in which an offer holds, the billed line, the reading under the pointer,
  and what a dragged trial saves all agreed. "Varies by" was 0.
- 30 runs of 40 quick changes, with Undo and Redo. Each step back gave the right plan, and at the end
  the text, fields and drawn curves matched those of a reload.
- Saves and links made by four earlier releases, which all opened with the same bill.
- A worker's script that's missing, cut short, slow or replaced by HTML, and going offline.
- Odd prices in English and German, odd dates, double clicks in the dialogs, sorting by each column,
  the highest rates and prices over 36 months, touch, and widths from 320 pixels up.
- Two gaps that README.md names. With no window, a finer search of five plans beat the map by €2.00
  at most. Three plans of 10 to 20 spikes left no burst "Free alone".

### Bugs

1. **A click on "Backup window" or "Add spike" is lost if the number just typed changes a note above
   it.** Open April, type 500 in "Speed" without Enter, and click "Backup window".
   - Right: the speed is 500 and the window is on, as happens with a speed of 300.
   - Seen: the speed's warning pushes the switch 48 pixels down during the press, and the window
     stays off. A second click works. "Add spike" is missed in the same way. So is the switch after
     typing a "Backup growth" of 5 in a term of 12 months, which earns no warning. All three happened
     at widths of 1,366, 1,400 and 1,920.
2. **The page says that your own numbers are shown while it shows a link's.** Save April, and go to
   `#plan=abc`. In the same tab, go to a good link with a size of 111 GB, and press "Open them".
   - Right: the notice about the first link goes, since it's no longer true.
   - Seen: the size is 111 and is saved over yours, but "That link is damaged, so your own numbers
     are shown." stays on the screen.

### For the owner to decide

- **With two tabs open, a link can cost you your numbers for good.** Have April open in one tab.
  Open a link with a size of 111 GB in a second, and press "Open them". In the first tab, press "Next
  month" and then Undo. Both tabs now have 111 GB with Undo disabled, and your plan is nowhere in
  the browser's storage. README.md says that another tab ends Undo, but the question said "Undo
  brings yours back until you leave the page". Should replaced numbers be kept, or a link be viewable
  without saving it?
- **Going back to an earlier release loses what it doesn't know.** Switch the window on, and then
  serve a8cac6f, the release before windows. Its first change drops the window without a notice, and
  it's still off once today's release is back. The three older ones show the example with a notice,
  and their first change replaces the whole plan.
- **Escape in a dialog drops a fully typed offer without asking,** though leaving the page does ask.
- **Two drawings are empty on paper.** Print the example without background graphics. The map has
  its labels but no squares or figures, and "Month by month" has only the open month's bars. Those
  other bars also vanish in a high-contrast theme. Nothing promises either use.
