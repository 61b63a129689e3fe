// The cards of markets and villages.
import fields
import icons { Icon }
import extra/data_table { Query }
import ./chart { Chart }
import ./choosing
import ./clock { DayChip }
import ./mentions { Mention, Name, Names }
import ./rules/accounts { Party }
import ./rules/calendar { Weekday }
import ./rules/markets { Market, weeks_kept }
import ./rules/names
import ./rules/person { Role }
import ./rules/register { VillageRecord }
import ./rules/world { World }
import ./session
import ./subject { Subject }

view Card(title: Str, children: view()) {
  <section id="chosen" class="place-card" tabindex="-1" aria-labelledby="chosen-title">
    <header>
      <h2 id="chosen-title">{title}</h2>
      <button class="ghost icon small" aria-label="Close card" on.click={choosing.close()}>
        <Icon name={icons.x}/>
      </button>
    </header>
    children()
  </section>
}

// A line has a name, a weekday or both.
data Line { mention: Mention = Mention { name: "" }, day: Weekday? = none, sales: Int }
Line is fields.Fields

view Breakdown(heading: Str, lines: List<Line>, counted: Str = "Sales") {
  live columns = [
    data_table.column("mention.name", heading, sortable: false, cell_class: "wrap"),
    data_table.column("sales", counted, sortable: false),
  ]
  live sheet = data_table.table(
    lines,
    line => "{line.mention.name} {line.day?.name else ""}",
    @columns,
    Query { page_size: max(lines.size, 1) },
  )

  <data_table.Table table={@sheet} label={heading} cards={false}>
    view cell(line, field) {
      if field == "sales" {
        "{line.sales}"
      } else {
        <Name mention={line.mention}/>
        if line.day is some(day) { " " <DayChip day={day}/> }
      }
    }
  </data_table.Table>
}

fn lines_by_party(market: Market, side: Role, world: World) -> List<Line> {
  accounts.by_party(market, side)
    .map(share => Line { mention: mentions.of_party(share.party, world), sales: share.sales })
}

fn mentions_by_name(parties: [Party], world: World) -> List<Mention> {
  parties.map(party => mentions.of_party(party, world)).sorted_by(mention => mention.name[..])
}

view HowItBegan(market: Market) {
  <p class="beginning">
    if market.beginning is some(first) {
      "It began on {calendar.weekday_of(first.day).title} of week {calendar.week_of(first.day)}, when "
      <Names all={mentions_by_name(first.peddlers.map(id => Party.peddler(id)), session.plain)}/>
      " sold to "
      <Names all={mentions_by_name(first.villages.map(accounts.buyer), session.plain)}/>
      if first.place == market.place { "." } else { ". It has since moved." }
    } else {
      "How it began is not recorded."
    }
  </p>
}

// The chart comes before the tables, which can be of any length. With its foot cut off, it would
// make growth look steeper than it was.
pub view MarketCard(market: Market) {
  live by_weekday = accounts.by_weekday(market).map(((day, sales)) => Line { day, sales })

  <Card title={market.name}>
    <HowItBegan market={market}/>
    <Chart
      weeks={accounts.finished_weeks(market, session.plain)}
      lacks_earlier_weeks={market.beginning is none and market.past_weeks.size < weeks_kept}
    />
    if market.weekly_sales() == 0 {
      <h3>"There were no sales last week."</h3>
    } else {
      <h3>"{market.weekly_sales().with_noun("sale", "sales")} last week"</h3>
      <Breakdown heading="By weekday" lines={@by_weekday}/>
      <Breakdown heading="By village" lines={lines_by_party(market, :farmer, session.plain)}/>
      <Breakdown heading="By peddler" lines={lines_by_party(market, :peddler, session.plain)}/>
    }
  </Card>
}

fn lines_by_market(village: VillageRecord, world: World) -> List<Line> {
  accounts.purchases(world.markets, village.id).map(purchase => {
    mention = mentions.of_venue(purchase.venue, world.markets)
    Line { mention, day: purchase.day, sales: purchase.count }
  })
}

fn farmers_of(village: VillageRecord) -> List<Mention> {
  village.farmers
    .map(id => Mention { name: names.of_person(id), opens: Subject.person(id) })
    .sorted_by(mention => mention.name[..])
}

pub view VillageCard(village: VillageRecord) {
  live lines = lines_by_market(village, session.plain)
  live total = @lines.sum(line => line.sales)
  live unrecorded = accounts.unrecorded_days(village, session.plain.day)

  <Card title="{names.of_village(village.id)}, village">
    <p class="farmers">"Its farmers are " <Names all={farmers_of(village)}/> "."</p>
    if @unrecorded.is_empty() {
      <h3>
        if @total == 0 {
          "There were no purchases last week."
        } else {
          "{@total.with_noun("purchase", "purchases")} last week"
        }
      </h3>
    } else {
      <h3>"Last week's purchases"</h3>
      <p class="unrecorded">"{@unrecorded.map(day => "{day.short}").join(", ")}: not recorded."</p>
    }
    if @total > 0 {
      <Breakdown heading="By market and weekday" lines={@lines} counted="Bought"/>
    }
  </Card>
}
