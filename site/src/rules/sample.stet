// The trip that a first visit begins with.
import ./route { Route }
import ./trip { Trip }

pub fn unwalked() -> Trip {
  var stops = Route()
  stops.add("Toilets", :toilets, 2 * 60)
  stops.add("Woodland trail", :trail, 12 * 60)
  stops.add("Frog pond", :sight, 5 * 60)
  stops.add("Lunch", :lunch, 4 * 60)
  Trip { place: "Willow Creek Nature Center", start: 9 * 60 + 30, bus: 12 * 60 + 30, route: stops }
}
