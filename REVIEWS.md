# Reviews

## 2027-01-08, of 10a83a2

One bug, which loses a tap. No wrong figure was found in a timetable or an offer.

### What was tried

All of it was in Chromium, and none on a real phone.

- 400 generated trips, with drops, bookings and legs timed out of order, were loaded into the built
  page and compared with a separate model. The arrivals, departures, latest times, offers and what
  *Same way back* saves all agreed. One trip was too long for all its rows to be drawn at once, so only
  its first five were compared. Every row of 202 stops reaches the printout.
- Killing the browser in mid-leg and reopening it offline, full storage, a stopwatch left on for over
  a day, a clock put back, two tabs, and double taps on *Same way back* at three speeds.
- Odd counts and times ("2.5", "12:30", "-1", full-width digits), blank, repeated and odd names, typing
  while the stopwatch runs, and small, sideways and printed layouts.

### Bugs

**1. On a phone, the tap after a typed number is lost if that number gets them onto the bus, so the
stopwatch doesn't start.**

- **Input.** Use a touch screen of 390 by 750. In the unwalked sample, type 27:00 for Woodland trail,
  and then 5:00 for Frog pond, so that they miss the bus by 3 min. On Frog pond's card, type 5 in
  *Minutes to spend here*. Without pressing Enter, tap *Start walking to Lunch* once.
- **Right answer.** The 5 is saved, and the walk to Lunch is being timed, as it is if she presses Enter
  first. She pressed the button, and shortening a stay before she moves on is just what the page asks
  of her when they're late.
- **What it did.** The 5 is saved, and the forecast says 7 min to spare. But the page jumps by about
  200 px under her finger, and no stopwatch starts. Nothing says so, and if she pockets the phone and
  walks on, that leg isn't timed.
- It also happened at 375 by 800 and 412 by 840, and at 375 by 660 with the button in the middle of the
  screen, but not at 1280 by 800. Other buttons miss too: in the finished example, type 20 for Lunch's
  minutes and tap *+*, and it reads 20 and not 25. A page test shows both, with `add_touch_screen`,
  `type` and `tap`.

### For the owner to decide

Each of these was seen, and follows a ticket or README.md, but could hurt her. The worst is first.

1. **Should *Same way back* turn guesses into a measured time, with no warning?** In the unwalked
   sample, press it and answer the check. Bus home reads "Complete" and "Your walk 24:00", all of it
   guessed. Now enter the example's times and answers at the other five stops, and move the bus to
   1:10 pm. The page and the copied text say "It's tight, with 3 min to spare" and "All 6 stops are
   timed and checked", with no mark on Bus home. By her own walks out, they'd miss the bus by 9 min.
2. **Should she be told when the way back is out of date?** In the example, accept 30:37, and then type
   30:00 for Woodland trail. Nothing is flagged, and the day is 22 min shorter than it is once she
   presses the button again. The ticket says that it doesn't follow, but not whether to flag it.
3. **Should moving a dropped stop lose its walk unannounced?** In the example, drop Woodland trail, for
   8 min to spare, and move it below Frog pond. There are now 40, which is the promise that an earlier
   ticket called a fault. Deleting the stop does the same, but warns her first. Frog pond is flagged
   both before and after the move.
4. **Should a typed time end another tab's stopwatch unasked?** Open *Type a time* in one tab, walk that
   leg for 5 min in another, and save 1:00 in the first. The 5 min are gone.
5. **Should an out-of-date cut or drop be refused, as a rebooking is?** In a tab that hadn't yet heard of
   another's change, *Drop Frog pond* dropped a stop that had since been booked. *Cut Lunch to 15 min*
   raised a stay of 10 to 15, and said "down from 30 min".
6. **Should *Undo* go once it can't work?** Drop Frog pond on its card, and delete it under Route while
   "Dropped Frog pond" still shows. Its *Undo* can then be pressed, and does nothing.

The owner has already settled *Not there yet*, a clock that's put back, and whose booking wins. The
first two were tried again, and do what README.md says.

## 2027-01-08, a second look, of 9a67552

One new bug, which changes an answer that she gave. Again, no wrong figure was found. The code is the
same as above, so that bug and those six questions still stand.

### What was tried

All of it was on the built page in Chromium, and none on a real phone.

- 59 generated dry runs were played through the page's own controls, with a faked clock, and compared
  with a separate model after each of about 1,800 steps. A stopwatch was on in about 1,300 of those. The
  steps included pauses, drops, deletions, moves, bookings, reloads and 60 offers that were taken. Both
  clocks, the broken times, the offers, the warning before a deletion, and the copied text's times and
  marks all agreed.
- Tapping one place several times, at seven screen sizes and three speeds.
- Moving a stop by finger, mouse and keys, and dragging one whose new name was still being typed. Notes
  that were composed as a phone's keyboard does it, edited in the middle, or had emoji and control
  characters. A half-typed bus time, and German, Arabic and Persian browsers.
- A frozen tab, going away and coming back in mid-leg, leaving a typed count for another tab, a server
  that hangs or answers 503, plain HTTP, and a browser that blocks storage.
- Scrolling through a timetable of 156 stops, printing from dark mode, and large text.

### Bugs

**1. Tapping a stay down can change one of her answers, such as whether there's shelter from rain.**

- **Input.** Use a window of 1280 by 800. In the finished example, open Lunch, and scroll to the bottom
  of the page. Click *−* beside *Minutes to spend here* three times, without moving the mouse.
- **Right answer.** Lunch goes from 30 min to 15, for 8 min to spare, and her answers stay as they
  were. She aimed only at the stay, and cutting it to 15 is one of the page's own offers.
- **What it did.** The second click gets them onto the bus, and the card jumps down by 159 px. The third
  lands on *Yes* for "Is there shelter from rain?", which she had answered *No*. That's saved, with no
  message and no undo. "There's no shelter, so have a plan for rain" is gone from the timetable's
  reminders, and it still says "All 6 stops are timed and checked". The stay is left at 20.
- On a touch screen of 390 by 750, it depends on how far she has scrolled. With the button 240 to 290 px
  from the top, the shelter becomes *Yes*. At 340 to 375 px, her count of 24 seats goes down. At 415 px
  or more, which includes where *I'm here* leaves it, all is well.
- An answer also changed at 412 by 840, 1366 by 657 and 1440 by 790, and with four taps that were about
  a quarter of a second apart. A page test shows it, with `scroll_by` and `hover`, and then
  `pointer_down`, `pointer_up` and a wait of 700 ms for each click.
- The jump comes at the same moment as in the first review's bug. But this needs no typing, happens with
  a mouse too, and changes what she recorded, so try both after a fix.

### For the owner to decide

Each of these was seen, and breaks no rule of the spec, but could hurt her. The worst is first.

1. **Should a dropped stop keep its safety reminders while the class still walks by it?** In the
   example, drop Frog pond, where she found open water or a steep drop. Lunch then "Includes the walk to
   Frog pond", but "Keep an adult between the children and the edge" is gone from *To remember*.
2. **Should the page go on saying that nothing is being saved?** With storage blocked, it says "Your
   changes couldn't be saved on this device" once. On a phone that covers the tabs, so she has to
   dismiss it. Later times bring no warning, Route still says "This browser keeps one trip at a time",
   and a reload loses them all.
3. **Should she be able to get back a time that a retiming replaced?** In the example, press *Retime*
   at Woodland trail, as she might in place of *Not there yet* beside it, and then *I'm here*. Her 17:25
   becomes 0:02, with no question and no undo. Missing the bus by 7 min becomes 24 min to spare, with
   "All 6 stops are timed and checked".
4. **Should a latest time that's too late be marked in words?** On the page it's red in place of
   yellow, and the copied text has no such mark. In the example, helpers read "9:49 am to 10:19 am:
   Toilets" and then "Leave by 10:12 am at the latest." Only the text's heading says that they'd miss
   the bus.
5. **Should it fit a phone that's set to large text?** At 390 px wide, with the browser's text at 150%,
   the checks are squeezed until words break, as in "Minute / s to / spend / here", and Class is 449 px
   wide. At 200%, all four screens are too wide.
