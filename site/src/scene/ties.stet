// The lines from the place whose card is open to those that it traded with last week.
import ../rules/accounts
import ../rules/grid { Cell }
import ../rules/world { World }
import ../subject { Subject }
import ./geometry { center }
import ./palette
import ./roads { Strand }
import ./sprite { Sprite }

// A village that's gone is tied by its site, and a market by where it last stood.
pub data Tie { place: Cell, sales: Int }

pub fn of(subject: Subject, world: World) -> List<Tie> {
  var sales = Map<Cell, Int>()
  if subject is :village(id) {
    for purchase in accounts.purchases(world.markets, id) {
      sales.get_or_insert(purchase.venue.place(world.markets) else continue, 0) += purchase.count
    }
  } else if subject.market_in(world) is some(market) {
    for share in accounts.by_party(market, :farmer) {
      :village(id) = share.party else continue
      sales.get_or_insert(world.register.find(id)?.place else continue, 0) += share.sales
    }
  }

  sales.map((place, count) => Tie { place, sales: count })
}

// Each is ink, edged with paper so that it shows over roofs and trees.
pub fn strands(from: Cell, ties: [Tie]) -> List<Strand> {
  [(F32(0.14), palette.paper), (F32(0), palette.ink)].flat_map(((edging, color)) => {
    ties.filter(tie => tie.place != from).map(tie => {
      width = 0.06 + F32(tie.sales) * 0.009 + edging
      Strand.straight(center(from), center(tie.place), (width, width), color)
    })
  })
}

pub fn marks(from: Cell, ties: [Tie]) -> List<Sprite> {
  ties.map(tie => Sprite { kind: :knot, at: center(tie.place) })
    + [Sprite { kind: :ring, at: center(from), size: 1.6 }]
}
