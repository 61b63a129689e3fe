import ./calendar

fn rambler(id: PersonId, role: Role, start: Cell, way: [Cell]) -> Person {
  var someone = Person(id, role, start, eggs: if role == :farmer { 5 } else { 0 })
  expect someone.set_out(Land(), :ramble, way, 400)
  someone
}

fn spend_morning(edit people: [Person], land: Land) -> List<Sale> {
  var rng = random.new(1), sales = List<Sale>()
  for minute in calendar.dawn..calendar.closing_time by 5 {
    for edit someone in people { _ = someone.walk(minute) }
    sales.append(mingle(edit people, land, minute, edit rng))
  }

  sales
}

fn crossing_paths() -> List<Person> {
  [rambler(7, :farmer, 100, [101, 102, 103, 104]), rambler(8, :peddler, 104, [103, 102, 101, 100])]
}

test "a farmer and a peddler who cross paths stop there and trade" {
  var people = crossing_paths()
  sale = Sale { buyer: 7, seller: 8, place: 102, price: 2 }
  expect spend_morning(edit people, Land()) == [sale, sale]
  expect people.map(someone => someone.place()) == [102, 102]
}

test "they walk on if they meet in a ford" {
  var people = crossing_paths(), land = Land()
  land.cover(102, :ford)
  expect spend_morning(edit people, land).is_empty()
  expect people.map(someone => someone.place()) == [104, 100]
}

test "two farmers have no reason to stop" {
  var people = [
    rambler(7, :farmer, 100, [101, 102, 103, 104]),
    rambler(8, :farmer, 104, [103, 102, 101, 100]),
  ]
  expect spend_morning(edit people, Land()).is_empty()
  expect people.map(someone => someone.place()) == [104, 100]
}

test "evening talk reaches those at the same fire, and nobody else" {
  var people = crossing_paths(), rng = random.new(1)
  _ = spend_morning(edit people, Land())
  for edit someone in people { someone.reflect(:monday) }
  people.extend([Person(9, :farmer, 102), Person(10, :farmer, 103)])
  talk_by_the_fire(edit people, calendar.bedtime, edit rng)
  expect people[2].memory.notes.map(note => note.place) == [102]
  expect people[3].memory.notes.is_empty()
}

// A farmer and a peddler, who are still where they traded on Monday.
fn old_hands() -> List<Person> {
  var people = crossing_paths()
  _ = spend_morning(edit people, Land())
  for edit someone in people { someone.reflect(:monday) }
  people
}

test "a peddler tells a farmer on the road about a good pitch, but not another peddler" {
  var people = [old_hands()[1], rambler(9, :farmer, 101, [102]), rambler(10, :peddler, 103, [102])]
  _ = spend_morning(edit people, Land())
  expect people[1].memory.notes.map(note => (note.place, note.day, note.source))
    == [(102, :monday, :news(8))]
  expect people[2].memory.notes.is_empty()
}

test "no news crosses a river while two people are still on its banks" {
  var land = Land(), peddler = old_hands()[1], farmer = Person(9, :farmer, 104)
  land.cover(103, :ford)
  expect peddler.set_out(land, :ramble, [103], 400) and farmer.set_out(land, :ramble, [103], 400)
  var people = [peddler, farmer], rng = random.new(1)

  // The step from either bank takes 34 minutes, and its second half is in the ford.
  for minute in 400..500 {
    for edit someone in people { _ = someone.walk(minute) }
    _ = mingle(edit people, land, minute, edit rng)
    if minute < 417 { expect people[1].memory.notes.is_empty() }
  }

  expect people[1].memory.notes.map(note => note.source) == [:news(8)]
}

test "a farmer values company as well as deals, and only a faint hope is dropped on the way" {
  var people = old_hands()
  expect people.map(someone => someone.memory.notes[0].worth)
    == [380 + 2 * 30 + 2 * 12, 200 + 2 * 50]
  for edit someone in people {
    expect someone.set_out(Land(), :follow(someone.memory.notes[0]), [103, 102], 400)
    _ = someone.walk(400)
  }

  expect people.map(would_stop) == [false, true]
}

test "a peddler who was sent walks on past a farmer, however faint their hope" {
  var peddler = old_hands()[1]
  (note, is_sent) = (peddler.memory.notes[0], each(false, true))
  expect peddler.set_out(Land(), if is_sent { :sent(note) } else { :follow(note) }, [103, 102], 400)
  var people = [peddler, rambler(9, :farmer, 104, [103])]
  expect spend_morning(edit people, Land()).is_empty() == is_sent
  expect people[0].place() == if is_sent { 102 } else { 103 }
}

test "cloth costs more when two farmers meet one peddler" {
  var people = crossing_paths() + [rambler(9, :farmer, 100, [101, 102])]
  expect spend_morning(edit people, Land()).map(sale => sale.price) == [3, 3]
}

expect [going_price(3, 2), going_price(4, 2), going_price(16, 2), going_price(17, 2)]
  == [2, 3, 3, 4]
