// Weeks in which the only trade is on Friday.
fn pass_weeks(edit markets: Markets, weeks: Int, friday_sales: [Receipt]) -> List<Event> {
  var events = List<Event>()
  land = Land()
  for day in 0..weeks * 7 {
    today = calendar.weekday_of(day)
    events.append(markets.close_day(day, if today == :friday { friday_sales } else { [] }, land))
  }

  events
}

fn sales_at(place: Cell, count: Size, village: Size = 0, peddler: Size = 0) -> List<Receipt> {
  List.filled(count, Receipt { place, deal: Deal { village, peddler } })
}

test "a few chance sales don't make a market" {
  var markets = Markets()
  expect pass_weeks(edit markets, 5, sales_at(0, 7)).is_empty()
  expect markets.all.is_empty()
}

test "a gathering becomes a fair, grows into a town, and is deserted when the trade goes" {
  var markets = Markets()
  expect pass_weeks(edit markets, 2, sales_at(0, 48)).is_empty()
  expect markets.all[0].rank() == :meeting_place
  expect pass_weeks(edit markets, 1, sales_at(0, 48)) == [:fair_began("Ashton", :friday)]
  expect pass_weeks(edit markets, 9, sales_at(0, 48)) == [:grew("Ashton", :town)]
  expect markets.all[0].houses == 8 and markets.all[0].fair_days() == [:friday]
  expect pass_weeks(edit markets, 2, []).is_empty()
  expect pass_weeks(edit markets, 6, []) == [:fair_lapsed("Ashton", :friday), :deserted("Ashton")]
  expect markets.all.is_empty()
}

test "nearby pitches are one market, and far ones are two" {
  var markets = Markets()
  _ = pass_weeks(edit markets, 1, sales_at(0, 10) + sales_at(2, 5) + sales_at(9, 20))
  expect markets.all.map(market => (market.place, market.weekly_sales())) == [(9, 20), (0, 15)]
}

test "a market moves to a pitch that does most of its trade, and can grow into a borough" {
  var markets = Markets()
  _ = pass_weeks(edit markets, 1, sales_at(0, 30))
  _ = pass_weeks(edit markets, 1, sales_at(1, 20))
  expect markets.all.map(market => market.place) == [0]
  expect pass_weeks(edit markets, 9, sales_at(1, 96)).last() == :grew("Ashton", :borough)
  expect markets.all.map(market => (market.place, market.houses)) == [(1, 16)]
}

test "a new market is at its busiest pitch, and smaller ones don't draw it away" {
  var markets = Markets()
  _ = markets.close_day(4, sales_at(0, 30) + sales_at(2, 8) + sales_at(4, 8), Land())
  expect markets.all.map(market => (market.place, market.weekly_sales())) == [(0, 38), (4, 8)]
}

test "every gathering belongs to a market, whichever sales were made first" (
  days: List<List<(u8, u8)>>,
) {
  var markets = Markets()
  land = Land()
  for day, pitches in days {
    // The pitches are close together, so that they compete for the same markets.
    sales = pitches.flat_map(((place, count)) => sales_at(Int(place) % 12, Int(count) % 32))
    var backward = copy markets
    _ = markets.close_day(day, sales, land)
    _ = backward.close_day(day, sales.reversed(), land)
    for place in 0..12 {
      if sales.count(sale => sale.place == place) >= 8 {
        expect markets.all.any(market => grid.distance(market.place, place) <= 2)
      }
    }

    expect backward == markets
  }
}

test "a market keeps its beginning when it moves, and the sales of its latest 52 weeks" {
  var markets = Markets()
  land = Land()
  first_day = sales_at(0, 8, village: 3, peddler: 5) + sales_at(1, 2, village: 4, peddler: 5)
  for day in 0..60 * 7 {
    later = if day % 7 == 4 { sales_at(1, 30 + day / 7) } else { [] }
    _ = markets.close_day(day, if day == 4 { first_day } else { later }, land)
    if day == 5 { expect markets.all[0].past_weeks == [] }
    if day == 19 { expect markets.all[0].past_weeks == [10, 31] }
  }

  expect markets.all.map(market => (market.place, market.beginning))
    == [(1, some(Beginning { day: 4, place: 0, peddlers: [5], villages: [some(3), some(4)] }))]
  expect markets.all[0].past_weeks == List.filled_by(52, k => 38 + k)
}

test "a sale stays with the market that counted it, and a namesake starts afresh" {
  var markets = Markets()
  land = Land()
  counts = [2, 8, 0, 0, 3, 0, 0, 0, 1, 9, 0, 0, 0, 0, 0, 0]
  for day, count in counts {
    _ = markets.close_day(day, sales_at(0, count), land)
    if day == 1 {
      expect markets.wayside[0].size == 2 and markets.all[0].weekly_sales() == 8
    }

    if day == 9 {
      expect (markets.deserted + markets.all).map(market => (market.name, market.weekly_sales()))
        == [("Ashton", 4), ("Ashton", 9)]
      expect markets.all[0].beginning?.day == 9 and markets.all[0].past_weeks == []
    }
  }

  expect markets.deserted == [] and markets.all[0].past_weeks == [9]
}
