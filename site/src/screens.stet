// Which screen is showing.
import icons

pub table Screen | label: Str  | icon: icons.Drawing {
  walk           | "Walk"      | icons.footprints
  timetable      | "Timetable" | icons.clipboard_list
  route          | "Route"     | icons.route
  class          | "Class"     | icons.users
}

pub var current = Screen.walk

pub fn show(screen: Screen) {
  @current = screen
  Window.scroll("html", 0, 0)
}
