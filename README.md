# Field Trip Dry Run

This is a web page for a teacher who is scouting a trip alone. She walks the route with her phone,
and it works out how long the same day would take a whole class, and whether they'd make the bus
home. She finishes with a timetable and the latest time to leave each stop. One trip is saved in the
browser, and nothing is sent anywhere.

## Try a dry run

Run `stet run --watch` in this folder, and open http://127.0.0.1:8080. You'll see a sample trip for
30 children, with the forecast "They'd make it, with 24 min to spare". That's all guesswork so far.

1. At Drop-off, press *Type a time*, enter 2 minutes, and press *Save time*. The class would take 4
   min over that walk, which leaves 22 min to spare.
2. Answer *Yes* about the road, type 2 for the entrance, and press Enter. Drop-off is now
   "Complete".
3. Press *Toilets* in the row of stops, type 1 for the stalls, and press Enter. The queue would take
   45 min, and the forecast says "They'd miss the bus by 11 min".
4. Among the offers that appear, press *Cut Lunch to 15 min*. Now "It's tight, with 4 min to spare".
5. Open *Timetable*. They reach Toilets at 9:50 am and leave at 10:42 am, and the latest that they
   can leave is 10:46 am.

On site, press *Start walking* and then *I'm here*, in place of typing a time. The apple clock is
yours, and the flower clock is the children's. If they'd miss the bus or a booking you're told at
once, even in the middle of a leg. If the route goes out and back, *Same way back* at Bus home saves
you the walk.

*Route* is where you rename, add, reorder, drop and book stops. *Class* has the number of children,
the bus times and the pace allowances. *Timetable* also lists what to remember, and you can print it
or copy it as text. To see a whole walk, press *Start over* under *Route*, and then *Show a finished
example*.

The page is written in Stet, whose pages are experimental. It has been tried only in Chromium, and
not on a real phone.

## What is proved

These are proved of the code in site/src/rules, whenever it gives an answer. The links lead to the
rules in full.

- **The timetable adds up,** even while a leg is being timed. It has just the kept stops, once each
  and in order, and each leg begins as the stop before it is left. Given the allowances and each
  stop's queues, its minutes, waiting, latest times and verdict are exactly as [The day](#the-day)
  and [Bookings](#bookings) work them out.
- **The class never outwalks her.** A longer walk or a lower count is never quicker, and walking on
  never shortens the day or takes back a missed booking. Each queue is counted once, with a turn for
  every child, and entrances, stalls, sinks and sights always have one.
- **The children's clock is never earlier than hers.** At a stop, it reads the timetable's time
  either for setting off there or for leaving. During a leg, it's between their setting off and
  their arriving.
- **A stop is complete exactly when it's timed and checked,** and a stopwatch that's still on
  doesn't count as a time. There's a next stop to do while another kept one is incomplete or needs
  retiming. Toilets are asked about stalls, and lunch about shelter.
- **Retiming or dropping a stop leaves her other measurements alone.** Arriving or typing a time
  changes only that stop's timing, and ends that leg's stopwatch. Saying that a walk is about the
  same keeps its seconds. An answer, a stay, a note, a name or a booking changes just itself.
- **A time that an arrival replaced can be put back,** and nothing else changes. That's refused
  exactly when the stop no longer has the new time, or a stopwatch is on.
- **A stopwatch, taken by itself, reads the whole seconds that she has walked,** by the device's
  clock and up to a day. A pause adds and loses nothing.
- **The route runs from the drop-off to the bus home.** Those two can't be dropped or booked, and
  any other stop can be booked. She's never left at, or walking to, a stop that's dropped or
  deleted. In a route taken by itself, adding, moving or deleting a stop keeps the others as they
  were and in order, and only a dropped stop can be deleted.
- **A drop only marks the stop,** and putting it straight back restores the timetable. A leg takes
  on just the walks that [Dropped stops](#dropped-stops) gives it, and reminders come from just the
  stops that the class makes or goes by, once each and in order. If she timed every stop from the
  one just above it, and no stopwatch is on, no drop loses any of her walking.
- **[Same way back](#same-way-back) is the sum of the timetable's walks out,** to the second, with
  no guess in it and no walk twice. If she timed the way out in order, it has the walks to the stops
  dropped along it too. It changes only the walk to Bus home. It's refused exactly when an earlier
  kept stop is untimed, the sum is over 24 hours, a stopwatch is on, or either time isn't the one
  that she agreed to.
- **Each [offer](#offers) keeps the bus and every booking,** with just the time to spare that she
  was shown, whatever another tab did. That's checked on every call, by trying it on a copy of the
  trip. A class that's on time is offered nothing, and one that's late for just the bus is offered
  something, if its day ends by 11:45 pm.
- **An offer changes only what it names,** and nothing if it's refused. None drops the toilets,
  lunch or a booked stop, lengthens a stay, cuts more than half of one, or moves the bus while a
  booking is broken. A rebooking moves a stop's times together, by a multiple of 5 minutes.

Two more are proved of the whole page, on Stet's experimental model of how a page runs.

- **She has to say yes** before a stop is deleted, a running timing is canceled, or *Same way back*
  replaces a time, and before the trip is replaced, unless the page has found it untouched. Any new
  way to erase something needs its own claim in site/src/app.stet.
- **No screen drops a stop as an ordinary edit,** which would skip the checks on a drop.

## What is only tested

These are tested against figures that were worked out by hand, or against a plain model that follows
generated dry runs step by step.

- The tests check the sample, the default allowances, the guesses and where the other questions are
  asked. They check which yes or no brings a queue, which allowance it uses, and that the bus's door
  takes one at a time.
- They check the stopwatch in her saved trip, just what the two clocks read, that no other step
  records a guess, which legs need retiming, and which stop comes next, also after a drop.
- They check adding, moving and deleting in her saved trip, what a deletion loses, and that a drop
  loses no walking while a stopwatch is on.
- They check that no offer is left out, that each has the right size, and which count as the one
  shown.
- They check what she's told, including each stop's reminders, the broken times, the questions and
  the refusals, and that the copied text agrees with the page.
- They check when each button shows and when it asks first, that it calls the right rule with the
  right stop, and that the page shows the answer. That includes double taps, reloading, and two tabs
  at once.
- They check that a trip reads back as it was saved, and that one from before bookings still opens.
- They check that a control stays under her finger, that the screens fit a phone, and that the
  timetable fits a tablet or a sheet of paper.

Opening with no network, dark mode and the rest of the printed layout were only checked by hand.

## The rules and limits

### The day

- A stop costs its walk, any waiting, its queues, its **time there** and a head count. She chooses
  the time there, since she won't sit through a half-hour lunch to time it.
- A walk is her time plus whatever it took on from dropped stops. Her seconds are added first, and
  then stretched to the class's pace. Each walk, queue and head count is rounded up once, to a
  minute, so the timetable adds up as printed.
- A leg that's being timed counts as what was expected, or what it has taken so far if that's
  longer, and no other walk changes.
- The allowances are rules of thumb, and not research. A walk takes the class 1.8 times as long.
  Each child takes 4 seconds to count, 6 to file through a gap, 90 in a stall, 20 at a sink and 60
  for a look. A stop's queues come one after another, and each takes as many at a time as she
  counted.
- Until a leg is timed or a count is given, a guess stands in for it, and the forecast says so. A
  count may be 0. Its queue is then timed as for one at a time, and she's reminded to sort it out.
- The **verdict** is that they'd miss the bus if the day ends after it goes, so a class that's
  aboard on the very minute has caught it. Otherwise they'd miss a booking if one is broken. If none
  is, it's "tight" with under 10 minutes to spare.
- A stop's **latest time** is the last minute of leaving that keeps its own *Out by*, every later
  booking and the bus, doing the rest as planned. If there's none, it reads "No time works". It's
  marked as too late then, or if the class leaves after it. The mark is only a color, and isn't in
  the copied text.
- The copied text has the timetable's other marks, and says if it's only the example.

### Timing a walk

- A stop is **complete** when its walk has a time and its one or two checks are answered. The time
  is one that she walked, typed or took from *Same way back*. "How many" takes a count, and the
  other checks yes or no.
- Both clocks begin at the drop-off time. Hers counts only walking, and rests while she's at a stop.
- The stopwatch keeps time while the page is closed. It goes by the device's clock, and if that goes
  back during a leg, that much is lost with no warning. If it then reads 0:00, *I'm here* does
  nothing, and she can cancel it and type a time.
- A typed time can be from a second to 24 hours.
- *Not there yet* carries on from the recorded time, so it leaves out any walking since *I'm here*.
- If *I'm here* replaces a time, after *Retime* or *Not there yet*, that stop's card offers *Back to
  17:25*. That restores the old time and where it was timed from, and nothing else. The button is
  only in that tab, and goes when she reloads, when that time changes again, or when any stopwatch
  starts.
- Dropping, moving or adding a stop can change where a leg begins. The leg keeps its time, and is
  flagged as "Needs retiming" until she retimes it or says that it's about the same. It can still be
  complete. If it also has a check left, Route shows the flag, and the timetable and the copied text
  show the check.

### Dropped stops

Dropping a stop saves its queues, its time there and its head count. The class may still have to
**go by** it, so the next leg **takes on** its timed walk. The drop-off, the bus home and the stop
that she's walking to can't be dropped. If she drops the stop that she's at, she's moved on to the
next.

- A leg can go by only the dropped stops between it and the kept stop before it. If it was timed
  from one of them, it goes by that one, and by whatever that one's walk goes by. If it was timed
  from anywhere else, it goes by none. An untimed walk counts as coming from the stop just above it,
  dropped or not.
- A leg takes on the walk of each timed stop that it goes by. So a guess is never passed on, though
  an untimed stop does pass on the timed walks before it. The card shows her own time apart from
  what it took on, and the timetable marks the leg.
- Retiming a leg, typing its time or saying that it's about the same leaves only its own time. While
  she retimes it, what's expected of it includes what it took on.
- A stopwatch that was started at a stop that's now dropped counts on top of the walk to that stop,
  just as it will once she arrives. That happens with *Not there yet*, or a drop in mid-walk.
- While a leg goes by a dropped stop, timed or not, her note and its reminders about an edge and
  about steps stay, and its other reminders go. They show once each, in the route's order, under
  "Passing Frog pond", on the page, on paper and in the copied text. While a leg is being timed,
  both its old way and the stopwatch's count, until she arrives.
- Putting a stop back returns its walk to it. Moving a dropped stop can take its walk out of the
  day, and she isn't warned of that.
- Only a dropped stop can be deleted, which removes its walk for good. If the timetable was counting
  that walking, the question that she's asked first says so, even if waiting takes up the
  difference. If the day gets shorter, it says by how much. A leg that was timed from the deleted
  stop then takes on nothing, so the question names any other walks that go with it.
- *Undo* after a drop does nothing if she has deleted the stop meanwhile, though it can still be
  pressed.

### Same way back

The card for Bus home has this button wherever it has *Type a time*, and no other card does.

- It sets her walk to Bus home to the sum of her walks to all the earlier stops, as the timetable
  counts them. So it has the first walk from the bus, and whatever those legs took on. It leaves out
  whatever the walk to Bus home had taken on, and repeats no waiting, queue, time there or head
  count.
- The result is just like a time that she typed, from the kept stop before. It doesn't follow later
  changes to the route until she presses the button again, and isn't flagged as out of date.
- If Bus home already has a time, she's asked first, and shown the old time and the new. The old
  time is her own, as on the card, without what it took on.
- While any earlier kept stop is untimed, nothing changes, and she's told which to time first. A
  dropped stop doesn't hold it up, nor does an unanswered check or "Needs retiming". If the sum is
  over 24 hours, nothing changes either, and she's told so.
- A way back that an older version of the page saved stays as it is, since nothing shows whether it
  had a guess in it.

### Bookings

- Any stop but the drop-off and the bus home can have a **Starts at**, an **Out by** or both. She
  sets them with *Add a booking*, on the stop's card or under Route, and *Save booking* saves the
  two together. With both, *Out by* must be later, which is checked whenever a booking is made or
  read.
- A class that's early waits for *Starts at*, and then come its queues, time there and head count.
  Arriving after it, or leaving after *Out by*, breaks the booking. The very minute is on time, and
  a late class carries on with nothing cut.
- A dropped stop keeps its booking, which doesn't count until it's put back. A booking has no part
  in whether a stop is complete.
- Waiting shows in the timetable, the chart and every sum if the day has any, and otherwise in none.
- The forecast lists each broken time, in the route's order. With four or more it's no longer pinned
  to the top of the screen, where it would cover what she's working on.

### Offers

If they'd miss the bus or a booking, she's offered each single change that would keep them all, with
the time that it leaves to spare for the bus. If there's none, she's told so.

- **Cut** takes half of a stay at most. It's the smallest cut that works and leaves 10 minutes to
  spare, or else the smallest that works and leaves the most.
- **Drop** is never offered for the toilets, lunch or a booked stop. For a timed stop, it says that
  a shorter way, once timed, could save more.
- **Rebook** moves a stop's times together by the smallest multiple of 5 minutes that works, within
  the same day. She's reminded to arrange it.
- **Move the bus** picks the first round 5 minutes that leaves 10 to spare, if no booking is broken.

An offer is carried out only if the newest trip would still be offered it as shown. That means the
same change to the same stop, by name, with the same time to spare, and for a rebooking, from the
same times. Otherwise nothing changes, and she's told. So another tab's note doesn't hold it up, but
a new time may.

### Saving and starting over

- She's asked before her trip is replaced, unless it's the sample or the example, untouched. The
  example stays an example until she starts her own, whatever she has retimed.
- A saved trip is checked as it's read. If a number is out of range, the route has lost an end or
  repeats an id, a booking is out of order or on an end, or the stopwatch leads to no stop, the page
  says that it couldn't be read, and shows the sample.
- If the browser won't save, she's told only once, and a reload loses all that she has entered
  since.
- The page opens with no network once it has been visited over HTTPS or on the same machine.

### Two tabs

- *Throw it away* does nothing if another tab has touched the stopwatch since she was asked.
- A time that she types ends another tab's stopwatch for that leg, without asking.
- *Same way back* changes nothing, and she's told, if another tab has started a stopwatch, or
  changed either time since she was shown it.
- If another tab changes a booking while her form is open, her save wins.
- If two tabs save within a few milliseconds, the browser may lose one change.

### The screen

- When she changes a stay, a count, an answer or a setting under Class, the control that she's using
  or pressing stays where it is, and the page moves around it. That can leave blank room below the
  page, until she scrolls up, or a few lines above it, until she goes to another stop or screen.
- On a phone that's set to large text, words break in the checks, and some screens are too wide.

## The code

    stet prove --thorough             # proves the claims
    stet test --thorough --scripts    # runs the tests, some of them in Chromium
    stet release                      # writes the site to site/dist

The code is in site/src, with each file's tests and styles beside it.

- **rules/** has the rules and their claims, with no vars or views. Only trip.stet and its parts in
  rules/trip can edit a trip's route or its stopwatch. rules/proofs has the lemmas about a whole
  trip, and those that the timetable and the offers need.
- **wording/** has what's said of a stop, the day and an offer, and the copied text. words.stet
  writes times and lists.
- **dry_run.stet** has the saved state, and **views/** has the screens. A control that sets a number
  or an answer calls `steady.hold` first, to keep its place on the screen.
- **rules/model** has the plain models. Keep those, and each spec function, apart from the code that
  they check, however alike they look.
- **helpers.tests** has the steps that the page tests share. rules/sample.tests names the sample's
  stops, and rules/edits.tests has changes to draw at random.

At the top of the project, saved/ records the shape of a saved trip, and `stet prove` keeps its
longer searches in proofs/found.

The page uses Stet's look, data_table, sortable, tabs, dialog, toasts and icons. It leaves out
menus, since a stop's few actions are quicker as buttons; tooltips and shortcuts, since it's meant
for a thumb; combobox, since five kinds of stop fit a plain select; and extra/undo, since going back
to an earlier copy of the trip would take later measurements with it.
