fn after_visit(payoff: Worth) -> Memory {
  var memory = Memory()
  memory.record_visit(7, :friday, payoff)
  memory
}

test "each weekday at a place is remembered separately, and a wasted outing lowers its worth" {
  var memory = after_visit(500)
  memory.record_visit(7, :monday, 400)
  memory.record_visit(7, :friday, 0)
  expect memory.notes.map(note => (note.day, note.worth)) == [(:friday, 300), (:monday, 400)]
}

expect after_visit(0).notes.is_empty()

test "news names its teller, counts for less than a visit, and isn't passed on" {
  var listener = Memory(), third = Memory()
  listener.hear(1, after_visit(500), 0)
  expect listener.notes == [Note { place: 7, day: :friday, worth: 450, source: :news(1) }]
  third.hear(2, listener, 0)
  expect third.notes.is_empty()
}

test "people trust their own visit over news" {
  var memory = after_visit(200)
  memory.hear(1, after_visit(900), 0)
  expect memory == after_visit(200)
}

test "a place is remembered for a month, but not for half a year" {
  var memory = after_visit(500)
  for _ in 0..28 { memory.fade() }
  expect memory.notes[0].worth >= worthwhile
  for _ in 0..150 { memory.fade() }
  expect memory.notes.is_empty()
}

test "a full memory keeps its best notes" {
  var memory = Memory()
  for place in 0..20 { memory.record_visit(place, :monday, 200 + place) }
  memory.record_visit(99, :monday, 100)
  expect memory.notes.map(note => Int(note.place)).sorted() == List.filled_by(16, i => i + 4)
}

test "a disappointment isn't worth telling" {
  var listener = Memory()
  listener.hear(1, after_visit(149), 0)
  expect listener.notes.is_empty()
}

test "the best place for a day is the one that paid most on that day, if any was worthwhile" {
  var memory = after_visit(500)
  memory.record_visit(8, :friday, 600)
  memory.record_visit(9, :monday, 900)
  memory.record_visit(9, :sunday, 149)
  expect memory.best_on(:friday)?.place == 8 and memory.best_on(:sunday) is none
}
