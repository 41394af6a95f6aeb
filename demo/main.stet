// A program that uses the package. It follows a flight over the date line, and then lays out two
// search areas, one of which takes in the north pole.
import globe { BoundingBox, Position, Route, Sphere }

fn follow_flight(earth: Sphere, start: Position, end: Position) {
  flight = earth.subtract(end, start)
  Console.print("{(flight.distance / 1000.0).to_fixed(0)} km from {start} to {end}")

  route = Route(start, end)
  for quarter in 0..=4 {
    fraction = F64(quarter) / 4.0
    heading = route.heading_at(fraction).to_fixed(0)
    needle = route.carry(0.0, fraction).to_fixed(0)
    Console.print("  heading {heading}, gyroscope {needle}, at {route.at(fraction)}")
  }
}

fn main() {
  earth = Sphere.earth()
  tokyo = Position(35.5494, 139.7798)
  follow_flight(earth, tokyo, Position(37.6213, -122.379))

  _ = Route(tokyo, tokyo.opposite()) catch problem { Console.print("{problem}") }

  fiji = BoundingBox(south: -19.5, west: 177, north: -16, east: -178)
  samoa = BoundingBox(south: -14.1, west: -172.8, north: -13.4, east: -171.4)
  Console.print("Fiji and Samoa: {fiji.join(samoa)}")

  camp = BoundingBox.at(Position(89, 30))
  Console.print("Within 200 km of the camp: {earth.grow(camp, 200_000.0)}")
}
