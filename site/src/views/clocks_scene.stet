// The two clocks, side by side in a meadow.
import ../dry_run
import ../rules/clocks { Phase }
import ../words
import ./clock_face { AppleClock, FlowerClock }

pub view ClocksScene() {
  live readings = clocks.readings(dry_run.trip, dry_run.now)

  <section class="scene" class.walking={dry_run.is_walking} aria-label="The two clocks">
    <Meadow/>
    <figure class="her-clock">
      <AppleClock seconds={@readings.hers}/>
      <figcaption>
        <b>"You"</b>
        <time>{words.clock(@readings.hers / 60)}</time>
        <small>"{words.stopwatch(@readings.hers - dry_run.trip.start * 60)} of walking"</small>
      </figcaption>
    </figure>
    <figure class="their-clock">
      <FlowerClock seconds={@readings.theirs} mood={dry_run.day.verdict()}/>
      <figcaption>
        <b>{dry_run.trip.pace.children.with_noun("child", "children")}</b>
        <time>{words.clock(@readings.theirs / 60)}</time>
        <small>{doing(@readings.phase)}</small>
      </figcaption>
    </figure>
  </section>
}

table doing(phase: Phase) -> Str {
  :waiting => "ready to set off"
  :walking => "on the way"
  :arrived => "done at this stop"
}

view Meadow() {
  <svg class="meadow" viewBox="0 0 700 420" preserveAspectRatio="xMidYMax slice" aria-hidden="true">
    for (x, y) in [(4, 84), (310, 70), (622, 92)] key x {
      <path
        class="cloud"
        transform="translate({x} {y})"
        d="M0 0 a15 15 0 0 1 12 -22 a21 21 0 0 1 40 -3 a14 14 0 0 1 14 25Z"
      />
    }
    <path class="far-hill" d="M0 270 Q130 205 320 265 T700 240 V420 H0Z"/>
    for (x, y) in [(26, 275), (335, 290), (372, 304), (676, 282)] key x {
      <path
        class="tree"
        transform="translate({x} {y})"
        d="M0 -70 l16 28 h-8 l16 30 h-20 v12 h-8 v-12 h-20 l16 -30 h-8Z"
      />
    }
    <path class="near-hill" d="M0 320 Q200 275 390 322 T700 310 V420 H0Z"/>
  </svg>
}
