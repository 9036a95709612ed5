import ../dry_run
import ./clocks_scene { ClocksScene }
import ./forecast { Forecast }
import ./offer_list { OfferList }
import ./starting { Welcome }
import ./stop_card { StopCard }
import ./trail { Trail }

pub view WalkScreen() {
  stop = dry_run.trip.open_stop()

  <div class="walk">
    <div class="overview">
      <ClocksScene/>
      <Forecast/>
      <Trail/>
    </div>
    // Each stop has its own buttons, so the second half of a double tap can't press the next one's.
    <StopCard stop={stop} key={stop.id}/>
    <div class="stack"><OfferList/><Welcome/></div>
  </div>
}
