import ../dry_run
import ./clocks_scene { ClocksScene }
import ./forecast { Forecast }
import ./rescue_list { RescueList }
import ./starting { Welcome }
import ./stop_card { StopCard }
import ./trail { Trail }

pub view WalkScreen() {
  <div class="walk">
    <div class="overview">
      <ClocksScene/>
      <Forecast/>
      <Trail/>
    </div>
    <StopCard stop={dry_run.trip.open_stop()}/>
    <div class="stack"><RescueList/><Welcome/></div>
  </div>
}
