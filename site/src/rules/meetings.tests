import ./calendar

fn rambler(id: PersonId, role: Role, start: Cell, way: [Cell]) -> Person {
  var someone = Person(id, role, start, eggs: if role == :farmer { 5 } else { 0 })
  expect someone.set_out(Land(), :ramble, way, 400)
  someone
}

fn spend_morning(edit people: [Person], land: Land) -> List<Sale> {
  var rng = random.new(1), sales = List<Sale>()
  for minute in calendar.dawn..calendar.closing_time by 5 {
    for edit someone in people { _ = someone.walk(minute) }
    sales.append(mingle(edit people, land, edit rng))
  }

  sales
}

fn crossing_paths() -> List<Person> {
  [rambler(7, :farmer, 100, [101, 102, 103, 104]), rambler(8, :peddler, 104, [103, 102, 101, 100])]
}

test "a farmer and a peddler who cross paths stop there and trade" {
  var people = crossing_paths()
  sale = Sale { buyer: 7, seller: 8, place: 102, price: 2 }
  expect spend_morning(edit people, Land()) == [sale, sale]
  expect people.map(someone => someone.place()) == [102, 102]
}

test "they walk on if they meet in a ford" {
  var people = crossing_paths(), land = Land()
  land.cover(102, :ford)
  expect spend_morning(edit people, land).is_empty()
  expect people.map(someone => someone.place()) == [104, 100]
}

test "two farmers have no reason to stop" {
  var people = [
    rambler(7, :farmer, 100, [101, 102, 103, 104]),
    rambler(8, :farmer, 104, [103, 102, 101, 100]),
  ]
  expect spend_morning(edit people, Land()).is_empty()
  expect people.map(someone => someone.place()) == [104, 100]
}

test "evening talk reaches those at the same fire, and nobody else" {
  var people = crossing_paths(), rng = random.new(1)
  _ = spend_morning(edit people, Land())
  for edit someone in people { someone.reflect(:monday) }
  people.extend([Person(9, :farmer, 102), Person(10, :farmer, 103)])
  talk_by_the_fire(edit people, edit rng)
  expect people[2].memory.notes.map(note => note.place) == [102]
  expect people[3].memory.notes.is_empty()
}

expect [going_price(3, 2), going_price(4, 2), going_price(16, 2), going_price(17, 2)]
  == [2, 3, 3, 4]
