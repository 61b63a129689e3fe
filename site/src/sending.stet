// The part of a peddler's portrait that sends them to a market, and what's said of such a trip.
import icons { Icon }
import widgets/menus
import widgets/toasts
import ./editing
import ./rules/calendar
import ./rules/names
import ./rules/trips { Obstacle, Refusal }
import ./rules/person { Person }
import ./rules/world { World }
import ./session

table reason(obstacle: Obstacle) -> Str {
  :unlisted => "it has left the list of markets"
  :unknown  => "they don't remember being there, or hearing of it"
  :too_far  => "no spot that they know there is within a day's walk"
}

// The viewer may be skipping or looking elsewhere, so these stay until they're dismissed.
pub fn report(refusals: [Refusal]) {
  for refusal in refusals {
    name = names.of_person(refusal.peddler)
    message = "{name} won't go to {refusal.market}: {reason(refusal.obstacle)}."
    toasts.show(message, kind: :warning, duration: 0s)
  }
}

fn describe_waiting(someone: Person, market: Str, world: World) -> Text {
  day = if world.minute == calendar.dawn { "today" } else { "tomorrow" }
  match world.foresee(someone, market) {
    :go(:stay) => "Will stay at {market} {day}."
    :go(_) => "Will go to {market} {day}."
    :refuse(obstacle) =>
      "Is to go to {market} {day}, but can't as things stand: {reason(obstacle)}."
  }
}

data Choice { key name: Text, is_known: Bool }

// A peddler only knows a few of the markets, so those come first.
fn choices_for(someone: Person, world: World) -> List<Choice> {
  choices = world.markets.listed().map(market => {
    is_known = world.markets.counts_sales_at(market.name, someone.journey.stopping_place())
      or not trips.notes_on(market.name, world.markets, someone).is_empty()
    Choice { name: market.name, is_known }
  })

  choices.sorted_by(choice => (not choice.is_known, choice.name[..]))
}

pub view Sending(someone: Person) {
  live waiting = session.plain.trips.get(someone.id)
  live choices = choices_for(someone, session.plain)

  <div class="sending">
    <p role="status">
      if @waiting is some(market) {
        {describe_waiting(someone, market, session.plain)}
      } else if @choices.is_empty() {
        "There's no market to send them to."
      }
    </p>
    if not @choices.is_empty() {
      <menus.Menu class="small" popup_label="Markets" popup_class="destinations">
        view label() { "Send to" <Icon name={icons.chevron_down}/> }
        for choice in @choices {
          <menus.RadioItem
            checked={@waiting == choice.name}
            on.click={editing.send(someone.id, choice.name)}
          >
            {choice.name}
            if not choice.is_known { " " <small>"unknown to them"</small> }
          </menus.RadioItem>
        }
      </menus.Menu>
    }
    if @waiting is not none {
      <button class="small" on.click={editing.call_off(someone.id)}>"Call off"</button>
    }
  </div>
}
