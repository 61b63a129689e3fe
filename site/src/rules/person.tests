fn after_walk(role: Role, start: Cell, way: [Cell], until: Int = 12 * hour) -> Person {
  var person = Person(0, role, start, eggs: if role == :farmer { 7 } else { 0 })
  expect person.set_out(Land(), :ramble, way, 6 * hour)
  for minute in calendar.dawn..until { _ = person.walk(minute) }
  person
}

// A peddler who sold some cloth at cell 1 on a Friday, and is still there.
fn lucky_peddler() -> Person {
  var farmer = after_walk(:farmer, 0, [1]), peddler = after_walk(:peddler, 2, [1])
  expect trade(edit farmer, edit peddler, 3)
  peddler.reflect(:friday)
  peddler
}

test "two who have met can trade until the eggs run short" {
  var farmer = after_walk(:farmer, 0, [1]), peddler = after_walk(:peddler, 2, [1])
  expect trade(edit farmer, edit peddler, 3)
  expect trade(edit farmer, edit peddler, 3)
  expect not trade(edit farmer, edit peddler, 3)
  expect farmer.goods == Goods { eggs: 1, cloth: 2 }
  expect peddler.goods == Goods { eggs: 6, cloth: 22 }
}

test "there is no trade from the next cell, or before arriving" {
  var peddler = after_walk(:peddler, 3, [2])
  var next_door = after_walk(:farmer, 0, [1])
  var on_the_way = after_walk(:farmer, 1, [2], until: 6 * hour + 10)
  expect not trade(edit next_door, edit peddler, 3)
  expect not trade(edit on_the_way, edit peddler, 3)
}

test "a farmer leaves time to get home, and a peddler doesn't need to" {
  due_east: List<Cell> = [1, 2, 3, 4, 5, 6, 7, 8, 9, 10, 11, 12, 13, 14]
  expect after_walk(:farmer, 0, due_east).place() == 6
  expect after_walk(:farmer, 0, due_east, until: calendar.bedtime).place() == 0
  expect after_walk(:peddler, 0, due_east, until: calendar.bedtime).place() == 12
}

test "a place can only be set out for once it has been heard of in person" {
  teller = lucky_peddler()
  var near = Person(1, :farmer, 1), far = Person(2, :farmer, 2)
  near.listen(teller, 0, 12 * hour)
  far.listen(teller, 0, 12 * hour)
  expect far.memory.notes.is_empty()
  expect not far.set_out(Land(), :follow(teller.memory.notes[0]), [1], 6 * hour)
  heard = near.memory.notes[0]
  expect near.set_out(Land(), :follow(heard), [], 6 * hour)
}

test "a way that ends somewhere else is refused" {
  var peddler = lucky_peddler()
  note = peddler.memory.notes[0]
  expect note == Note { place: 1, day: :friday, worth: 250, source: :visit }
  expect not peddler.set_out(Land(), :follow(note), [2], 6 * hour)
}

test "each night dims a memory and starts the counts afresh, and a week of camps is kept" {
  var peddler = lucky_peddler()
  expect peddler.set_out(Land(), :rest, [], 6 * hour)
  peddler.notice_crowd(5)
  peddler.reflect(:saturday)
  expect peddler.memory.notes.map(note => note.worth) == [245]
  expect (peddler.deals, peddler.company) == (0, 0)
  for day in Weekday.all { peddler.reflect(day) }
  expect peddler.camps().size == 7
}

test "someone who is sent needs a note of their own too, and someone who stays takes no step" {
  var peddler = lucky_peddler(), stranger = Person(1, :peddler, 2)
  note = peddler.memory.notes[0]
  expect not stranger.set_out(Land(), :sent(note), [1], 6 * hour)
  expect not peddler.set_out(Land(), :sent(note), [2], 6 * hour)
  expect not stranger.set_out(Land(), :stay, [1], 6 * hour)
}

test "a peddler who stays can trade where they woke up, and remembers how it paid" {
  var farmer = after_walk(:farmer, 0, [1]), peddler = Person(1, :peddler, 1)
  expect peddler.set_out(Land(), :stay, [], calendar.dawn)
  _ = peddler.walk(calendar.dawn + 5)
  expect trade(edit farmer, edit peddler, 3)
  peddler.reflect(:friday)
  expect peddler.memory.notes == [Note { place: 1, day: :friday, worth: 250, source: :visit }]
}
