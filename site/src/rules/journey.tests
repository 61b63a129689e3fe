import ./land { Land }

fn two_steps(turns_back: Int?) -> Journey {
  Journey(Route.along(Land(), 0, [1, 2], 100), 400, turns_back)
}

// Each change in a journey for the rest of the day, with the minute when it happened.
fn diary(take journey: Journey) -> List<(Int, Stage, Cell)> {
  var entries = List<(Int, Stage, Cell)>()
  for minute in calendar.dawn..calendar.bedtime {
    (stage, place) = (journey.stage, journey.place())
    _ = journey.advance(minute)
    if journey.stage != stage or journey.place() != place {
      entries.push((minute, journey.stage, journey.place()))
    }
  }

  entries
}

test "a round trip goes out, stays, and comes back the same way" {
  expect diary(two_steps(900)) == [
    (400, :outbound, 1),
    (428, :outbound, 2),
    (456, :stopped, 2),
    (900, :homeward, 1),
    (928, :homeward, 0),
    (956, :home, 0),
  ]
  expect two_steps(900).planned_minutes() == 112
}

test "a one-way trip stays where it stops" {
  expect diary(two_steps(none)).last() == (456, :stopped, 2)
  expect two_steps(none).planned_minutes() == 56
}

test "breaking off finishes the step that is under way" {
  var journey = two_steps(none)
  expect journey.advance(400) == Step { from: 0, to: 1, began: 400, ends: 428 }
  journey.break_off()
  expect diary(journey) == [(428, :stopped, 1)]
}
