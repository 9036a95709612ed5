import ../dry_run
import ./stop_card { StopCard }
import ./trail { Trail }

pub view WalkScreen() {
  <div class="walk">
    <div class="overview">
      <Trail/>
    </div>
    <StopCard stop={dry_run.trip.open_stop()}/>
  </div>
}
