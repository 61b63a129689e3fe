// The panel's lists: the markets that there are, and how they came to be.
import ./advice
import ./choosing
import ./clock { DayChip }
import ./mentions { Names }
import ./rules/accounts
import ./rules/calendar
import ./rules/markets { Event }
import ./session
import ./subject { Subject }

table describe(event: Event) -> Text {
  :fair_began(name, day)  => "A {day.title} fair takes root at {name}."
  :fair_lapsed(name, day) => "The {day.title} fair at {name} lapses."
  :grew(name, rank)       => "{name} grows into a {rank.title}."
  :deserted(name)         => "Grass grows where {name} stood."
  :bridged(_)             => "A busy ford gets a bridge."
}

expect describe(:fair_began("Ashton", :friday)) == "A Friday fair takes root at Ashton."
expect describe(:grew("Ashton", :town)) == "Ashton grows into a market town."

pub view MarketList() {
  live listed = session.plain.markets.listed()

  <section class="markets">
    <h2>"Markets"</h2>
    for line in advice.for_plain(session.plain) { <p class="advice">{line}</p> }
    if @listed.is_empty() {
      <p>
        "Nobody has told these people where or when to trade. Farmers walk out with eggs, peddlers carry cloth, and each remembers where they found the other, and on which day."
      </p>
      <p>
        "A meeting that's kept for three weeks becomes a fair. Watch for the first, or skip ahead."
      </p>
    }
    <ol>
      for market in @listed key market.name {
        <li>
          <button
            id="row-{market.name}"
            class="plain"
            aria-current={choosing.chosen == Subject.of(market)}
            on.click={choosing.open_from_panel(Subject.of(market))}
          >
            <b>{market.name}</b>
            for day in market.fair_days() { <DayChip day={day}/> }
            <small>
              "{market.rank().title}, {market.houses.with_noun("house", "houses")}, "
              "{market.weekly_sales().with_noun("sale", "sales")} a week"
            </small>
          </button>
        </li>
      }
    </ol>
  </section>
}

pub view Unserved() {
  live villages =
    accounts.unserved(session.plain).map(id => mentions.of_party(:village(id), session.plain))

  if not @villages.is_empty() {
    <section class="unserved"><p>"Bought nothing last week: " <Names all={@villages}/></p></section>
  }
}

pub view Chronicle() {
  live entries = session.plain.chronicle

  <section class="chronicle">
    <h2>"Chronicle"</h2>
    if @entries.is_empty() { <p>"Nothing has happened yet that's worth writing down."</p> }
    <ol>
      for index, entry in @entries.reversed() key index {
        <li>
          <small>"Week {calendar.week_of(entry.day)}"</small><span>{describe(entry.event)}</span>
        </li>
      }
    </ol>
  </section>
}
