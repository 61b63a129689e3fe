// How fast the world's time passes.

pub table Pace | title: Str | minutes_a_second: F64 {
  paused       | "Pause"    | 0.0
  stroll       | "Stroll"   | 40.0
  brisk        | "Play"     | 150.0
  race         | "Race"     | 1200.0
}
