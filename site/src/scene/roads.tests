fn shared_road() -> Land {
  var land = Land()
  for day in [Weekday.monday, Weekday.friday] {
    for cell in 100..103 { land.tread(cell, cell + 1, day, 20) }
  }

  land
}

test "a day's thread is unbroken from cell to cell" {
  thread = strands(shared_road(), none).filter(strand => strand.color == palette.day_color(:friday))
  expect thread.size == 4
  for i in 1..4 {
    expect [thread[i].from.at, thread[i].to.at].any(
      end => (end - thread[i - 1].from.at).length() < 0.001
    )
  }
}

test "two days on one road run side by side" {
  (_, lanes) = cross_section(shared_road(), 101, 0) else panic("there is a road here")
  (monday, friday) = (lanes[0].1, lanes[1].1)
  expect ((monday.at - friday.at).length() - monday.width).abs() < 0.001
}

expect strands(shared_road(), :monday).all(strand => strand.color != palette.day_color(:friday))
expect strands(Land(), none).is_empty()
