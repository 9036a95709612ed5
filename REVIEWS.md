# Reviews

## 2027-01-08, of 10a83a2

One bug, which loses a tap. No wrong figure was found in a timetable or an offer.

### What was tried

All of it was in Chromium, and none on a real phone.

- 400 generated trips, with drops, bookings and legs timed out of order, were loaded into the built
  page and compared with a separate model. The arrivals, departures, latest times, offers and what
  *Same way back* saves all agreed. One trip was too long for all its rows to be drawn at once, so only
  its first five were compared. Every row of 202 stops reaches the printout.
- Killing the browser in mid-leg and reopening it offline, full storage, a stopwatch left on for over
  a day, a clock put back, two tabs, and double taps on *Same way back* at three speeds.
- Odd counts and times ("2.5", "12:30", "-1", full-width digits), blank, repeated and odd names, typing
  while the stopwatch runs, and small, sideways and printed layouts.

### Bugs

**1. On a phone, the tap after a typed number is lost if that number gets them onto the bus, so the
stopwatch doesn't start.**

- **Input.** Use a touch screen of 390 by 750. In the unwalked sample, type 27:00 for Woodland trail,
  and then 5:00 for Frog pond, so that they miss the bus by 3 min. On Frog pond's card, type 5 in
  *Minutes to spend here*. Without pressing Enter, tap *Start walking to Lunch* once.
- **Right answer.** The 5 is saved, and the walk to Lunch is being timed, as it is if she presses Enter
  first. She pressed the button, and shortening a stay before she moves on is just what the page asks
  of her when they're late.
- **What it did.** The 5 is saved, and the forecast says 7 min to spare. But the page jumps by about
  200 px under her finger, and no stopwatch starts. Nothing says so, and if she pockets the phone and
  walks on, that leg isn't timed.
- It also happened at 375 by 800 and 412 by 840, and at 375 by 660 with the button in the middle of the
  screen, but not at 1280 by 800. Other buttons miss too: in the finished example, type 20 for Lunch's
  minutes and tap *+*, and it reads 20 and not 25. A page test shows both, with `add_touch_screen`,
  `type` and `tap`.

### For the owner to decide

Each of these was seen, and follows a ticket or README.md, but could hurt her. The worst is first.

1. **Should *Same way back* turn guesses into a measured time, with no warning?** In the unwalked
   sample, press it and answer the check. Bus home reads "Complete" and "Your walk 24:00", all of it
   guessed. Now enter the example's times and answers at the other five stops, and move the bus to
   1:10 pm. The page and the copied text say "It's tight, with 3 min to spare" and "All 6 stops are
   timed and checked", with no mark on Bus home. By her own walks out, they'd miss the bus by 9 min.
2. **Should she be told when the way back is out of date?** In the example, accept 30:37, and then type
   30:00 for Woodland trail. Nothing is flagged, and the day is 22 min shorter than it is once she
   presses the button again. The ticket says that it doesn't follow, but not whether to flag it.
3. **Should moving a dropped stop lose its walk unannounced?** In the example, drop Woodland trail, for
   8 min to spare, and move it below Frog pond. There are now 40, which is the promise that an earlier
   ticket called a fault. Deleting the stop does the same, but warns her first. Frog pond is flagged
   both before and after the move.
4. **Should a typed time end another tab's stopwatch unasked?** Open *Type a time* in one tab, walk that
   leg for 5 min in another, and save 1:00 in the first. The 5 min are gone.
5. **Should an out-of-date cut or drop be refused, as a rebooking is?** In a tab that hadn't yet heard of
   another's change, *Drop Frog pond* dropped a stop that had since been booked. *Cut Lunch to 15 min*
   raised a stay of 10 to 15, and said "down from 30 min".
6. **Should *Undo* go once it can't work?** Drop Frog pond on its card, and delete it under Route while
   "Dropped Frog pond" still shows. Its *Undo* can then be pressed, and does nothing.

The owner has already settled *Not there yet*, a clock that's put back, and whose booking wins. The
first two were tried again, and do what README.md says.
