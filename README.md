# Field Trip Dry Run

A web page for a teacher who is scouting a trip alone. She walks the route with her phone, and it
works out how long the same day would take a whole class, and whether they'd make the bus home.

- **Walk.** Press *Start walking*, then *I'm here*, and answer a question or two. The apple clock is
  yours and the flower clock is the children's. If they'd miss the bus you're told at once, even in
  the middle of a leg, and offered ways to catch it.
- **Timetable** has the times at each stop, the latest time to leave it, and what to remember. Print
  it, or copy it as text.
- **Route** is where you rename, add, reorder and drop stops.
- **Class** has the number of children, the bus times and the pace allowances.

To try it from a chair, press *Show a finished example*, or *Type a time* in place of walking. One
trip is saved in the browser, and nothing is sent anywhere. The stopwatch keeps time while the page
is closed.

It's written in Stet, whose pages are experimental. It has been tried only in Chromium, and not on a
real phone.

    stet run --watch                  # serves it
    stet prove --thorough             # proves the claims
    stet test --thorough --scripts    # runs the tests, some of them in Chromium
    stet release                      # writes the site to site/dist

## Choices where the brief is silent

- A stop costs its walk, its queues and a head count, and also the **time there** that she chooses,
  since she won't sit through a half-hour lunch to time it.
- Each walk, queue and head count is rounded up to a minute, so the timetable adds up as printed.
- The allowances are rules of thumb, and not research. A walk takes the class 1.8 times as long. Each
  child takes 4 seconds to count, 6 to file through a gap, 90 in a stall, 20 at a sink and 60 for a
  look. A stop's queues come one after another, and don't overlap.
- Until a leg is timed or a count is given, a guess stands in for it, and the forecast says so.
- Both clocks begin at the drop-off time. Hers counts only walking, and rests while she's at a stop.
- Dropping a stop takes out the walk to it too. The next leg keeps its time, though it now begins
  somewhere else, so it's flagged until she retimes it or says that it's about the same. That goes
  for moving or adding a stop too. A flagged stop still counts as complete.
- The drop-off, the bus home and the stop that she's walking to can't be dropped.
- A class that's aboard on the very minute has caught the bus. Under 10 minutes to spare is "tight".

## The rules that it keeps

These are proved of the functions in site/src/rules, for every call that returns.

- **The timetable adds up.** Each leg begins as the stop before it is left. A stop is left after its
  walk, queues, time there and head count, and the day is the sum of those.
- **The latest times are exact.** A class that leaves a stop at its latest time, and does the rest as
  planned, is aboard just as the bus goes. The verdict is "missed" exactly when the day ends later.
- **Rounding never flatters the day.** The class never walks a timed leg faster than she did, and
  every stop has time to count every child. A longer walk, or a queue that takes fewer at once, is
  never quicker.
- **A stop is complete exactly when** it has been timed and each of its checks has a fitting answer.
- **Retiming or dropping a stop leaves her other measurements alone.** Every other stop is unchanged.
  A retimed stop changes only in its timing, and a dropped one forgets nothing. Adding and moving
  stops lose nothing either, and only a dropped stop can be deleted.
- **The route runs from the drop-off to the bus home.**

These are only tested, mostly against figures that were worked out by hand.

- Which queues and advice an answer brings, and that a dropped stop is left out of the day.
- The stopwatch, the two clocks, and the forecast while a leg is being timed.
- The flag on a leg whose start has changed.
- That each way to catch the bus leaves the time that it promises.
- What the page shows and what its buttons do, including reloading, two tabs at once, double taps
  and fitting a phone's screen.

The page also opens with no network once it has been visited over HTTPS or on the same machine. That,
the printed layout and dark mode were only checked by hand.

## The code

site/src/rules has the rules, with no vars or views. site/src/dry_run.stet has the saved state, and
site/src/views has the screens, with their styles and tests beside them.

It uses Stet's look, data_table, sortable, tabs, dialog, toasts and icons. It leaves out menus, since
a stop's few actions are quicker as buttons; tooltips and shortcuts, since it's meant for a thumb;
combobox, since five kinds of stop fit a plain select; and extra/undo, since going back to an earlier
copy of the trip would take later measurements with it.
