// What a plain lacks, if anything, for a fair to begin.
import ./rules/world { World }

// On ten seeds, this many had a fair by week 9. Two villages and one peddler seldom had by week 24.
const villages_for_a_fair = 6
const peddlers_for_a_fair = 4

const suggestion = "For a first fair, try six villages and four peddlers, close together."

table what_is_missing(villages: Int, peddlers: Int) -> Text? {
  0 | 0 => "This plain needs villages and peddlers."
  0 | _ => "This plain needs villages."
  _ | 0 => "This plain needs peddlers."
  _ | _ => none
}

pub fn for_plain(world: World) -> List<Text> {
  (villages, peddlers) = (world.villages.size, world.people.count(p => p.role == :peddler))
  has_a_fair = world.markets.all.any(market => not market.fair_days().is_empty())
  var advice = List<Text>()
  if what_is_missing(villages, peddlers) is some(missing) { advice.push(missing) }
  if not has_a_fair and (villages < villages_for_a_fair or peddlers < peddlers_for_a_fair) {
    advice.push(suggestion)
  }

  advice
}
