const home = grid.nearest(20, 20)

fn note_at(cells_east: Int, day: Weekday, worth: memory.Worth) -> Note {
  Note { place: home + cells_east, day, worth, source: :visit }
}

// How many farmers in a hundred would choose this errand.
fn percent_choosing(errand: Errand, eggs: Int, notes: [Note], today: Weekday) -> Int {
  var rng = random.new(1)
  reach = Reach(Land(), home, 180)
  List
    .filled_by(100, _ => farmers_errand(eggs, notes, reach, today, edit rng))
    .count(e => e == errand)
}

test "a farmer goes to the nearer of two fairs that pay alike, but not with an empty basket" {
  (far, near) = (note_at(5, :friday, 600), note_at(2, :friday, 600))
  expect percent_choosing(:follow(near), 6, [far, near], :friday) == 100
  expect percent_choosing(:rest, 2, [far, near], :friday) == 100
  expect percent_choosing(:rest, 6, [far, near], :monday) == 100
}

test "a farmer doesn't bother with a third-best day" {
  notes = [note_at(2, :monday, 700), note_at(2, :tuesday, 600), note_at(2, :friday, 500)]
  expect percent_choosing(:follow(notes[1]), 6, notes, :tuesday) == 100
  expect percent_choosing(:follow(notes[2]), 6, notes, :friday) == 0
}

test "a farmer who knows of nowhere sometimes rambles, once the basket is full" {
  expect percent_choosing(:ramble, 6, [], :monday) == 0
  expect 10 < percent_choosing(:ramble, 12, [], :monday) < 35
}

test "a peddler who knows of nowhere rambles, and wades out of a flood" {
  var land = Land(), peddler = Person(0, :peddler, home), rng = random.new(each(1, 2, 3))
  for cell in grid.neighbors(home) + [home] { land.cover(cell, :river) }
  begin_day(edit peddler, land, Reach(land, home, 300), :monday, edit rng)
  expect peddler.errand == :ramble
  expect land.ground[peddler.journey.route.end()] == :grass
}

test "a peddler moves on, by the fair that leads toward tomorrow's" {
  var rng = random.new(1)
  (here, west, east) =
    (note_at(0, :monday, 1000), note_at(-8, :monday, 800), note_at(8, :monday, 700))
  known = [here, west, east, note_at(18, :tuesday, 900)]
  expect peddlers_errand(known, [home], Reach(Land(), home, 360), :monday, edit rng)
    == :follow(east)
}

test "a peddler keeps to last week's fair, though another pays a little better" {
  var rng = random.new(1)
  (usual, better) = (note_at(-8, :monday, 600), note_at(8, :monday, 800))
  reach = Reach(Land(), home, 360)
  camps: List<Cell> = List.filled(6, home)
  expect peddlers_errand([usual, better], camps, reach, :monday, edit rng) == :follow(better)
  expect peddlers_errand([usual, better], camps + [usual.place], reach, :monday, edit rng)
    == :follow(usual)
}
