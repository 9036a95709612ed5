import ../dry_run
import ./cost_sum { CostSum }
import ./day_chart { DayChart }
import ./forecast { Forecast }
import ./handout { Reminders, ShareButtons }
import ./offer_list { OfferList }
import ./times_table { TimesTable }

pub view TimetableScreen() {
  <div class="timetable">
    <Forecast/>
    <OfferList/>
    <section class="panel">
      <header>
        <h2>"Timetable for {dry_run.trip.pace.children.with_noun("child", "children")}"</h2>
        <ShareButtons/>
      </header>
      <TimesTable day={dry_run.day}/>
    </section>
    <div class="side-by-side">
      <section class="panel">
        <h2>"Where the day goes"</h2>
        <CostSum cost={dry_run.day.totals()} day={dry_run.day}/>
        <DayChart day={dry_run.day}/>
      </section>
      <Reminders/>
    </div>
  </div>
}
