# Field Trip Dry Run

A web page for a teacher who is scouting a trip alone. She walks the route with her phone, and it
works out how long the same day would take a whole class, and whether they'd make the bus home.

- **Walk.** Press *Start walking*, then *I'm here*, and answer a question or two. The apple clock is
  yours and the flower clock is the children's. If they'd miss the bus or a booking you're told at
  once, even in the middle of a leg, and offered ways to keep them. If the route goes out and back,
  press *Same way back* at Bus home, and you needn't walk back to find out.
- **Timetable** has the times at each stop, the latest time to leave it, and what to remember. Print
  it, or copy it as text. The text has the timetable's marks, and says if it's only the example.
- **Route** is where you rename, add, reorder and drop stops. Press *Add a booking*, there or on a
  stop's card, for a talk that starts at a set time or a room that you have to be out of.
- **Class** has the number of children, the bus times and the pace allowances.

To try it from a chair, press *Show a finished example*, or *Type a time* in place of walking. One
trip is saved in the browser, and nothing is sent anywhere. The stopwatch keeps time while the page
is closed.

It's written in Stet, whose pages are experimental. It has been tried only in Chromium, and not on a
real phone.

    stet run --watch                  # serves it
    stet prove --thorough             # proves the claims
    stet test --thorough --scripts    # runs the tests, some of them in Chromium
    stet release                      # writes the site to site/dist

## Choices and limits

- A stop costs its walk, its queues and a head count, and also the **time there** that she chooses,
  since she won't sit through a half-hour lunch to time it.
- Each walk, queue and head count is rounded up to a minute, so the timetable adds up as printed.
- The allowances are rules of thumb, and not research. A walk takes the class 1.8 times as long. Each
  child takes 4 seconds to count, 6 to file through a gap, 90 in a stall, 20 at a sink and 60 for a
  look. A stop's queues come one after another, and don't overlap.
- A count may be 0. Its queue is then timed as for one at a time, and she's reminded to sort it out.
- A typed time can be from a second to 24 hours.
- Until a leg is timed or a count is given, a guess stands in for it, and the forecast says so.
- When she changes a stay, a count, an answer or a setting under Class, the control that she's using or
  pressing stays where it is, and the page moves around it. That can leave blank room below the page,
  until she scrolls up, or a few lines above it, until she goes to another stop or screen.
- Both clocks begin at the drop-off time. Hers counts only walking, and rests while she's at a stop.
- A leg that no longer begins where she timed it from keeps its time, and is flagged until she retimes
  it or says that it's about the same. Dropping, moving or adding a stop can do that. A flagged stop
  still counts as complete.
- The drop-off, the bus home and the stop that she's walking to can't be dropped.
- A class that's aboard on the very minute has caught the bus. Under 10 minutes to spare is "tight".
- The example stays an example until she starts her own, whatever she has retimed.
- *Not there yet* carries on from the recorded time, so it leaves out any walking since *I'm here*.
- If *I'm here* replaces a time, after *Retime* or *Not there yet*, that stop's card offers *Back to
  17:25*. That restores the old time and where it was timed from, and nothing else. The button is only
  in that tab, and goes when she reloads, when that time changes again, or when any stopwatch starts.
- There's no warning if the device's clock goes back during a leg, which loses that much. If it then
  reads 0:00, *I'm here* does nothing, and she can cancel it and type a time.
- *Throw it away* does nothing if another tab has touched the stopwatch since she was asked.
- A time that she types ends another tab's stopwatch for that leg, without asking.
- *Undo* after a drop does nothing if she has deleted the stop meanwhile, though it can still be pressed.
- If the browser won't save, she's told only once, and a reload loses all that she has entered since.
- A latest time that's too late is marked only by its color, and not at all in the copied text.
- On a phone that's set to large text, words break in the checks, and some screens are too wide.

## What a drop saves

Dropping a stop saves its queues, its time there and its head count. The class may still have to walk
by it, so the next leg **takes on** its timed walk.

- Only the dropped stops between a leg and the kept stop before it can count. If the leg was timed
  from one of them, it takes on that stop's timed walk, and whatever that walk takes on by the same
  rule. If it was timed from anywhere else, it takes on nothing.
- An untimed leg counts as coming from the stop just above it, dropped or not. A guess is never passed
  on, but an untimed stop does pass on the timed walks that it took on.
- Her seconds are added first, and then stretched and rounded up once.
- Retiming a leg, typing its time or saying that it's about the same leaves only its own time. While
  she retimes it, what's expected of it includes what it took on.
- A stopwatch that was started at a stop that's now dropped counts on top of the walk to that stop,
  just as it will once she arrives. That happens with *Not there yet*, or a drop in mid-walk.
- The stop's card shows her own time apart from what it took on, and the timetable marks the leg.
- While a leg goes by a dropped stop, by the rule above but whether or not the stop was timed, its
  reminders about an edge and about steps stay, and so does her note. Its other reminders go. They show
  once each, in the route's order, under "Passing Frog pond", on the page, on paper and in the copied
  text. While a leg is being timed, both its old way and the stopwatch's count, until she arrives.
- An offer to drop a timed stop says that a shorter way, once timed, could save more.
- Putting a stop back returns its walk to it. Deleting it removes its walk for good. If that takes
  away walking that the timetable counts, the question that she's asked first says so, even if waiting
  takes up the difference. If the day gets shorter, it says by how much. A leg that was timed from the
  deleted stop then takes on nothing, so the question names any other walks that go with it.
- Moving a dropped stop can take its walk out of the day too, and she isn't warned of that.

## Same way back

The card for Bus home has this button wherever it has *Type a time*, and no other card does.

- It sets her walk to Bus home to the sum of her walks to all the earlier stops, as the timetable counts
  them. So it has the first walk from the bus, and whatever a leg took on. It leaves out whatever the
  walk to Bus home had taken on.
- While any earlier kept stop is untimed, nothing changes, and she's told which to time first. A dropped
  stop doesn't hold it up, nor does an unanswered check or "Needs retiming". A way back that an older
  version of the page saved stays as it is, since nothing shows whether it had a guess in it.
- Her seconds are added first, and then stretched and rounded up once. Waiting, queues, time there and
  head counts aren't repeated.
- The result is just like a time that she typed. It doesn't follow later changes to the route
  until she presses the button again, and isn't flagged as out of date.
- If Bus home already has a time, she's asked first, and shown the old time and the new. The old time
  is her own, as on the card, without what it took on.
- If the sum is over 24 hours, she's told so, and nothing changes.
- If another tab has started a stopwatch, or changed either time since she was shown it, nothing
  changes, and she's told.

## Bookings

- Any stop but the drop-off and the bus home can have a **Starts at**, an **Out by** or both. With
  both, *Out by* must be later. She sets them from the stop's card or from Route, and the two are saved
  together when she presses *Save booking*. If another tab changes the booking while her form is open,
  her save wins.
- A class that's early waits for *Starts at*, and then come its queues, time there and head count.
  Arriving after it, or leaving after *Out by*, breaks the booking. The very minute is on time, and a
  late class carries on with nothing cut.
- A dropped stop keeps its booking, which doesn't count until it's put back. A booking has no part in
  whether a stop is complete.
- Waiting shows in the timetable, the chart and every sum if the day has any, and otherwise in none.
- The forecast lists each broken time, in the route's order. With four or more it's no longer pinned
  to the top of the screen, where it would cover what she's working on.
- A stop's **latest time** is the last minute of leaving that keeps its own *Out by*, every later
  booking and the bus, doing the rest as planned. If there's none, it reads "No time works". It's marked
  as too late then, or if the class leaves after it.

## Offers

If they'd miss the bus or a booking, she's offered each single change that would keep them all, with
the time that it leaves to spare for the bus. If there's none, she's told so.

- **Cut** a stay by half at most: the smallest cut that works and leaves 10 minutes to spare, or else
  the smallest that works and leaves the most.
- **Drop** a stop, but never the toilets, lunch or one that has a booking.
- **Rebook** a stop, moving its times together by the smallest multiple of 5 minutes that works,
  within the same day. She's reminded to arrange it.
- **Move the bus** to the first round 5 minutes that leaves 10 to spare, if no booking is broken.

An offer is carried out only if the newest trip would still be offered it as shown: the same change to
the same stop, by name, with the same time to spare, and for a rebooking, from the same times.
Otherwise nothing changes, and she's told. So another tab's note doesn't hold it up, but a new time may.

## The rules that it keeps

These are proved of the rules in site/src/rules, whenever they give an answer. The proofs stop there:
that each button calls the right rule, and that the page shows its answer, are only tested.

- **The timetable adds up.** It has each stop that isn't dropped, once and in order, and no other.
  Each leg begins as the stop before it is left. A stop is left after its walk, waiting, queues, time
  there and head count, and the day is the sum of those.
- **Nothing begins before its *Starts at*,** and nobody waits past it, or at a stop that has none.
- **It adds up while a leg is being timed too.** That leg's walk counts as what was expected, or what
  it has taken so far if that's longer, and no other walk changes. Walking on never shortens the day, or
  takes back the news that they'd miss a booking. A leg doesn't count as timed until she arrives.
- **Each part is exact, and rounded up to a minute.** A walk is her time, or the guess, plus what it
  took on, stretched to class pace. A head count has time for every child. So the class never outwalks
  her, and a longer walk is never quicker.
- **Each queue is counted once, with a turn for every child.** It takes as many at a time as she
  counted, or one if she counted none, and a narrower queue is never quicker. Entrances, stalls, sinks
  and sights always have one. Which yes or no brings a queue, which allowance a queue uses, and that
  the bus's door takes one at a time, are only tested.
- **A leg takes on just the walks that "What a drop saves" gives it,** and never a dropped stop's
  guess. One that was timed from the kept stop before it takes on nothing.
- **The stops that reminders come from are just those that the class makes or goes by,** once each and
  in order. Which reminders a stop has, and which of them outlast a drop, are only tested.
- **No drop loses her walking, if she timed the whole route in order.** That means every stop, even one
  that's now dropped, was timed from the stop just above it. The timetable then counts the sum of all
  her walks, whichever stops are dropped. While a stopwatch is on, that's only tested.
- **The same way back is the sum of the timetable's walks out, to the second.** It misses no kept
  stop's walk, and counts no walk twice. If she timed the way out in order, it has the walks to the
  stops that she dropped along it too. Each of the walks that it adds has a time, so none is a guess.
- **The same way back changes the walk to Bus home, and nothing else in the trip.** That walk is then
  timed from the kept stop before it. It's refused, with nothing changed, exactly when an earlier kept
  stop is untimed, the sum is over 24 hours, a stopwatch is on, or the old time or the new isn't the one
  that she agreed to.
- **Dropping a stop and putting it straight back restores the timetable.**
- **The latest times are exact.** A class that leaves a stop by its latest time, and does the rest as
  planned, keeps that stop's *Out by*, every later booking and the bus. A minute later, it doesn't. A
  stop has no latest time only if no time would do. It counts as too late exactly when the timetable
  has them late for one of those things.
- **The verdict** is "missed" exactly when the day ends after the bus goes. Otherwise it's "miss a
  booking" exactly when one is broken, and if none is, "tight" exactly when under 10 minutes are spare.
- **A stop is complete exactly when** its walk has a time, and each of its one or two checks has a
  fitting answer: any count for "how many", and otherwise yes or no. The time is one that she
  walked or typed, or from *Same way back*. Toilets are asked about stalls, and lunch about shelter.
  Where the other questions are asked, and that no other step records a guess, are only tested.
- **There's a next stop to do** as long as another kept stop is incomplete, or was timed from
  somewhere else. Which of them comes first is only tested.
- **Retiming or dropping a stop leaves her other measurements alone.** Arriving or typing a time
  changes that stop's timing, ends that leg's stopwatch, and changes nothing else in the trip. Saying
  that a walk is about the same keeps its seconds. A drop only marks the stop as dropped. The drop-off,
  the bus home and the stop that she's walking to can't be dropped.
- **A time that an arrival replaced can be put back,** with where it was timed from, and that changes
  nothing else. It's refused exactly when the stop no longer has the new time, or a stopwatch is on.
  When the button shows is only tested.
- **An answer, a stay, a note, a name or a booking changes just itself.**
- **Adding, moving or deleting a stop keeps the other stops as they were, and in order.** Only a dropped
  stop can be deleted. This is proved of a route by itself. That those three edits do no more than that
  to the route in her saved trip is only tested.
- **Any stop can be booked but the two ends,** which never are. That *Out by* is later than *Starts
  at* is checked whenever a booking is made or read.
- **The route runs from the drop-off to the bus home,** and a walk that's being timed always leads to
  a stop that's on it.
- **She's never left at a stop that's dropped or deleted.** If she drops the one that she's at, she's
  moved on. That it's to the very next stop is only tested.
- **The stopwatch reads the whole seconds that she has walked,** up to a day. It goes by the device's
  clock, so changing that during a leg changes the reading. A pause adds and loses nothing. That's
  proved of a stopwatch by itself, and only tested of the one in her saved trip.
- **The children's clock agrees with the timetable,** and is never earlier than hers. At a stop, it
  reads the time when they set off for it or the time when they leave it. During a leg, it's between
  their setting off and their arriving. Just which time it shows, and what hers reads, are only tested.
- **Each offer keeps the bus and every booking,** with just the time to spare that it says. That's
  checked on every call, by trying the offer on a copy of the trip.
- **An offer changes only what it names,** and so none of her measurements. None drops the toilets,
  lunch or a booked stop, cuts a stay by more than half, or moves the bus while a booking is broken. A
  rebooking moves a stop's times together, by a multiple of 5 minutes.
- **An offer that's carried out does all that for the trip as it then is,** whatever another tab did,
  and leaves the time to spare that she was shown. It never drops a booked stop or lengthens a stay. One
  that's refused changes nothing. Which offers count as the one that she was shown is only tested.
- **A class that's on time is offered nothing.** One that's late for just the bus is offered something,
  if its day ends by 11:45 pm. That no offer is left out, and that each is the size that "Offers" gives
  it, are only tested, against a model that tries every change.

These are proved of everything that the page does, on Stet's experimental model of how a page runs.
They cover the ways to erase something that the page has today, so a new way needs its own claim in
site/src/app.stet.

- **She has to say yes** before a stop is deleted, a running timing is canceled, or *Same way back*
  replaces a time. What each question says is only tested, and so is that *Same way back* doesn't ask
  if there's no time to replace.
- **She has to say yes before the trip is replaced,** unless it's the sample or the example, untouched.
  That it's compared with the right one of those is only tested.
- **No screen drops a stop as if that were an ordinary edit,** which would skip the checks on a drop.

These are only tested, against figures that were worked out by hand and against a plain model
(site/src/rules/model.tests), which follows generated dry runs step by step.

- The sample route, the default allowances, the guesses, and the advice that an answer brings.
- The flag on a leg whose start has changed.
- Which card has *Same way back*, and what she's told when it's refused.
- Which broken times the forecast lists, and by how many minutes.
- What's said of a walk that's taken on, the warning before a deletion that removes walking, and that
  the copied text has the same notice, marks, bookings and broken times as the page.
- That a control stays under her finger, on drawn days at four sizes of screen.
- That the trip reads back as it was saved, and that one from before bookings still opens.
- That each button calls the right rule with the right stop, and that the page shows what the rules
  return. That includes reloading, even while she types, two tabs at once, a tab that's out of date,
  double taps, fitting a phone's screen, and that the timetable fits a tablet or a sheet of paper. If
  two tabs save within a few milliseconds, the browser may still lose one change.

A saved trip is checked at run time, as it's read. If a number is out of range, the route has lost an
end or repeats an id, a booking is out of order or on an end, or the stopwatch leads to no stop, the
page says that it couldn't be read, and shows the sample.

The page also opens with no network once it has been visited over HTTPS or on the same machine. That,
the rest of the printed layout and dark mode were only checked by hand.

## The code

site/src/rules has the rules and their claims, with no vars or views, and its proofs/ has their helper
lemmas. No code outside trip.stet can edit a trip's route or its stopwatch. site/src/dry_run.stet has
the saved state, and site/src/views has the screens, with their styles and tests beside them.
A control that sets a number or an answer calls `steady.hold` first, to keep its place on the screen.
`stet prove` keeps its longer searches in proofs/found.

It uses Stet's look, data_table, sortable, tabs, dialog, toasts and icons. It leaves out menus, since
a stop's few actions are quicker as buttons; tooltips and shortcuts, since it's meant for a thumb;
combobox, since five kinds of stop fit a plain select; and extra/undo, since going back to an earlier
copy of the trip would take later measurements with it.
