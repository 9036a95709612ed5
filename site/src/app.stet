import icons { Icon }
import site
import widgets/dialog
import widgets/tabs
import widgets/toasts
import ./dry_run
import ./screens { Screen }
import ./views/class_screen { ClassScreen }
import ./views/route_screen { RouteScreen }
import ./views/starting { ExampleNotice }
import ./views/timetable_screen { TimetableScreen }
import ./views/walk_screen { WalkScreen }

// There may be no signal on the trail.
const config = site.Config { offline: site.Offline { files: ["icon.svg"] } }

// What can't be undone is done only once she has said yes.
claim before dry_run.delete_stop(_) { dialog.confirm returned true }
claim before dry_run.cancel_timing(_) { dialog.confirm returned true }

// The same way back replaces a time only once she has said yes.
claim before dry_run.go_same_way_back(agreed) {
  agreed.replaces is none or dialog.confirm returned true
}

// An untouched sample can go without asking.
claim before dry_run.replace_trip(_) {
  dialog.confirm returned true or starting.is_unchanged returned true
}

// A stop is dropped only through `Trip.drop_stop`, which spares the one that she's walking to.
claim before dry_run.change_stop(_, change) { change is not :drop }

// A number or a name is saved as she leaves its field, and a reload doesn't count as leaving.
task finish_typing {
  loop {
    await Window.wait_for(["pagehide"])
    Window.focus("title")
  }
}

view Page() {
  <div class="page">
    <header>
      <hgroup>
        <h1 id="title" tabindex="-1">"Field Trip Dry Run"</h1><p>{dry_run.trip.place}</p>
      </hgroup>
      <tabs.Tabs
        id="screens"
        class="screens"
        aria-label="Screens"
        items={Screen.all}
        selected={screens.current}
        on.select={screens.show(value)}
      >
        view label(screen) {
          <Icon name={screen.icon}/> {screen.label}
          if screen == :walk and dry_run.is_walking { <span class="ticking"></span> }
        }
      </tabs.Tabs>
    </header>
    if dry_run.is_unreadable {
      <p class="alert warning" role="alert">
        "The saved trip couldn't be read, so this is the sample."
      </p>
    }
    <ExampleNotice/>
    <main>
      <tabs.Panel id="screens" class="screen">
        match screens.current {
          :walk => <WalkScreen/>
          :timetable => <TimetableScreen/>
          :route => <RouteScreen/>
          :class => <ClassScreen/>
        }
      </tabs.Panel>
    </main>
    <toasts.ToastList/>
    <dialog.ConfirmDialog/>
  </div>
}
