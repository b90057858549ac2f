// The parts of a truck that symptoms are filed under.
pub table System | label: Str {
  engine         | "Engine"
  exhaust        | "Exhaust and AdBlue"
  driveline      | "Driveline"
  brakes         | "Brakes and air"
  chassis        | "Steering and suspension"
  electrics      | "Electrics"
  body           | "Cab and trailer"
}
