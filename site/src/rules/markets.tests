// Weeks in which the only trade is on Friday.
fn pass_weeks(edit markets: Markets, weeks: Int, friday_sales: [Cell]) -> List<Event> {
  var events = List<Event>()
  land = Land()
  for day in 0..weeks * 7 {
    today = calendar.weekday_of(day)
    events.append(markets.close_day(today, if today == :friday { friday_sales } else { [] }, land))
  }

  events
}

fn sales_at(place: Cell, count: Size) -> List<Cell> { List.filled(count, place) }

test "a few chance sales don't make a market" {
  var markets = Markets()
  expect pass_weeks(edit markets, 5, sales_at(0, 7)).is_empty()
  expect markets.all.is_empty()
}

test "a gathering becomes a fair, grows into a town, and is deserted when the trade goes" {
  var markets = Markets()
  expect pass_weeks(edit markets, 2, sales_at(0, 48)).is_empty()
  expect markets.all[0].rank() == :meeting_place
  expect pass_weeks(edit markets, 1, sales_at(0, 48)) == [:fair_began("Ashton", :friday)]
  expect pass_weeks(edit markets, 9, sales_at(0, 48)) == [:grew("Ashton", :town)]
  expect markets.all[0].houses == 8 and markets.all[0].fair_days() == [:friday]
  expect pass_weeks(edit markets, 2, []).is_empty()
  expect pass_weeks(edit markets, 6, []) == [:fair_lapsed("Ashton", :friday), :deserted("Ashton")]
  expect markets.all.is_empty()
}

test "nearby pitches are one market, and far ones are two" {
  var markets = Markets()
  _ = pass_weeks(edit markets, 1, sales_at(0, 10) + sales_at(2, 5) + sales_at(9, 20))
  expect markets.all.map(market => (market.place, market.weekly_sales())) == [(9, 20), (0, 15)]
}

test "a market moves to a pitch that does most of its trade, and can grow into a borough" {
  var markets = Markets()
  _ = pass_weeks(edit markets, 1, sales_at(0, 30))
  _ = pass_weeks(edit markets, 1, sales_at(1, 20))
  expect markets.all.map(market => market.place) == [0]
  expect pass_weeks(edit markets, 9, sales_at(1, 96)).last() == :grew("Ashton", :borough)
  expect markets.all.map(market => (market.place, market.houses)) == [(1, 16)]
}

test "a new market is at its busiest pitch, and smaller ones don't draw it away" {
  var markets = Markets()
  _ = markets.close_day(:friday, sales_at(0, 30) + sales_at(2, 8) + sales_at(4, 8), Land())
  expect markets.all.map(market => (market.place, market.weekly_sales())) == [(0, 38), (4, 8)]
}

test "every gathering belongs to a market, whichever sales were made first" (
  days: List<List<(u8, u8)>>,
) {
  var markets = Markets()
  land = Land()
  for day, pitches in days {
    // The pitches are close together, so that they compete for the same markets.
    sales = pitches.flat_map(((place, count)) => sales_at(Int(place) % 12, Int(count) % 32))
    var backward = copy markets
    _ = markets.close_day(calendar.weekday_of(day), sales, land)
    _ = backward.close_day(calendar.weekday_of(day), sales.reversed(), land)
    for place in 0..12 {
      if sales.count(sale => sale == place) >= 8 {
        expect markets.all.any(market => grid.distance(market.place, place) <= 2)
      }
    }

    expect backward == markets
  }
}
