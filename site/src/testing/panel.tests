// Using the panel, and reading what it and the messages say.
import test_tabs { BrowserTab, css }
import ../rules/world { World }
import ./plains { person_named }
import ./viewer { click_on }

// ## Cards

pub fn open_market(tab: BrowserTab, name: Str) { tab.click(css(".markets button", showing: name)) }

// Clicks a name in one of the card's tables.
pub fn open_name(tab: BrowserTab, name: Str) { tab.click(css("#chosen td button", text: name)) }

// The heading of the card or portrait that's open, if one is.
pub fn title(tab: BrowserTab) -> List<Text> { tab.texts(css("#chosen-title")) }

// Each row of one of the card's tables, as its cells with a space between them.
pub fn rows(tab: BrowserTab, heading: Str) -> List<Text> {
  cells = tab.texts(css("#chosen table[aria-label='{heading}'] td"))
  List.filled_by(cells.size / 2, k => "{cells[2 * k].trim()} {cells[2 * k + 1]}")
}

// The chart's weeks, as its table has them. "13:109*" is a painted week 13, with 109 sales.
pub fn chart(tab: BrowserTab) -> List<Text> {
  if tab.count(css("details[open]")) == 0 { tab.click("The figures") }
  cells = tab.texts(css("details td"))
  weeks = List.filled_by(cells.size / 3, k => (cells[3 * k], cells[3 * k + 1], cells[3 * k + 2]))
  painted = weeks.filter(week => week.2 == "yes").map(week => week.0)

  // Its columns have to say the same. Past 13 of them, most have no room for their figures.
  expect tab.count(css(".chart .painted")) == painted.size
  if weeks.size <= 13 {
    expect tab.texts(css(".chart small")) == weeks.map(week => week.0)
    expect tab.texts(css(".chart b")) == weeks.map(week => week.1)
    expect tab.texts(css(".chart .painted small")) == painted
  }

  weeks.map(((number, sales, _)) => "{number}:{sales}{if painted.has(number) { "*" } else { "" }}")
}

// ## Peddlers

pub fn follow(tab: BrowserTab, world: World, name: Str) {
  click_on(tab, "Look", :cell(person_named(world, name).place()))
  expect title(tab) == ["{name}, peddler"]
}

// A tab with no GPU has no map to click on, so this goes by the card of a market where they sell.
pub fn follow_from_card(tab: BrowserTab, market: Str, name: Str) {
  open_market(tab, market)
  open_name(tab, name)
}

pub fn send(tab: BrowserTab, choice: Str) {
  tab.click("Send to")
  tab.click(css(".destinations button", text: choice))
}

pub fn errand(tab: BrowserTab) -> Text { tab.texts(css(".portrait p"))[1] }
pub fn waiting(tab: BrowserTab) -> Text { tab.texts(css(".sending p")).join("") }

// ## Messages

// With the oldest first.
pub fn messages(tab: BrowserTab) -> List<Text> {
  tab.texts(css(".toast")).reversed().map(text => text.replace(" ×", ""))
}
