// Whoever or whatever has its portrait or card open.
import ./rules/grid { Cell }
import ./rules/markets { Market }
import ./rules/memory { PersonId }
import ./rules/register { VillageId }
import ./rules/world { World }

// The day that a market began tells it from any other that has had its name.
pub type Subject = person(PersonId) | village(VillageId) | market(name: Text, began: Size?)

pub fn Subject.of(market: Market) -> Subject { :market(market.name, market.beginning?.day) }

// Only a market that's listed has a card.
pub fn Subject.market_in(self, world: World) -> read Market? {
  world.markets.all.first_where(it => Subject.of(it) == self and it.is_listed())
}

// Returns none if they aren't there any more.
pub fn Subject.place_in(self, world: World) -> Cell? {
  match self {
    :person(id) => world.people.first_where(someone => someone.id == id)?.place()
    :village(id) => if world.register.still_stands(id) {
      world.register.find(id)?.place
    } else {
      none
    }
    :market(_, _) => @market_in(world)?.place
  }
}
