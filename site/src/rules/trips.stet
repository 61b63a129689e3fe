// A trip is what a peddler makes when the viewer sends them to a market. The viewer can read the
// list of markets, but the peddler can't, so they only go by a note of their own, and no further
// than their range.
import ./calendar { Weekday }
import ./grid { Cell }
import ./markets { Markets }
import ./memory { Note, PersonId }
import ./person { Errand, Person }
import ./plans
import ./wayfinding { Reach }

// The market that each peddler is waiting to go to. No trip waits past a dawn, which is too short a
// time for a market's name to pass to another that's listed.
pub type Trips = Map<PersonId, Text>

pub type Obstacle = unlisted | unknown | too_far
pub type Verdict = go(Errand) | refuse(Obstacle)
pub data Refusal { peddler: PersonId, market: Text, obstacle: Obstacle }

// `reach` is what's in range of `camp`, where they wake up on that day.
pub fn judge(
  market: Str,
  markets: Markets,
  someone: Person,
  camp: Cell,
  reach: Reach,
  day: Weekday,
) -> Verdict {
  spec is_there = markets.counts_sales_at(market, camp)
  spec knows_a_spot = any note in someone.memory.notes {
    markets.counts_sales_at(market, note.place)
  }

  spec can_reach_one = any note in someone.memory.notes {
    markets.counts_sales_at(market, note.place) and reach.minutes_to(note.place) is not none
  }

  claim (result == :refuse(:unlisted)) == not markets.is_listed(market)
  claim if markets.is_listed(market) {
    match result {
      :go(:stay) => is_there
      :go(:sent(note)) => not is_there and markets.counts_sales_at(market, note.place)
      :refuse(:unknown) => not is_there and not knows_a_spot
      :refuse(:too_far) => not is_there and knows_a_spot and not can_reach_one
      else => false
    }
  }

  claim if result is :go(errand) { plans.can_take_up(errand, someone, reach) }

  if not markets.is_listed(market) { return :refuse(:unlisted) }
  if markets.counts_sales_at(market, camp) { return :go(:stay) }
  known = notes_on(market, markets, someone)
  if known.is_empty() { return :refuse(:unknown) }
  in_range = known.filter(note => reach.minutes_to(note.place) is not none)
  best = in_range.max_by(note => plans.hope(note, day)) else return :refuse(:too_far)
  :go(:sent(best))
}

pub fn notes_on(market: Str, markets: Markets, someone: Person) -> List<Note> {
  someone.memory.notes.filter(note => markets.counts_sales_at(market, note.place))
}
