// The text of a save: as it's written today, as older programs wrote it, and damaged.
import json
import ../rules/world { World }
import ../save { Save }

// A plain that's opened from this is paused.
pub fn text_of(world: World) -> Text { Save { world, pace: :paused }.to_text() }

pub fn plain_in(save: Str) -> World { (Save.from_text(save) else panic("it was refused")).world }

// The text that the program saved before a peddler could be sent.
pub fn as_saved_before_sending(world: World) -> Text { text_of(world).replace(`"orders":[],`, "") }

// The text that the program saved before it kept the books.
pub fn as_saved_before_the_books(world: World) -> Text {
  var tree = json.Tree.read_json(as_saved_before_sending(world)) else panic("a save is JSON")
  for field in ["register", "walks", "painted_weeks"] { _ = tree.remove_at(["world", field]) }
  for field in ["deserted", "wayside"] { _ = tree.remove_at(["world", "markets", field]) }
  for at in 0..world.markets.all.size {
    for field in ["beginning", "past_weeks"] {
      _ = tree.remove_at(["world", "markets", "all", "{at}", field])
    }

    for day in 0..7 {
      _ = tree.remove_at(["world", "markets", "all", "{at}", "week", "{day}", "deals"])
    }
  }

  tree.json()
}

// Replaces the value after the first `before`, up to the next comma or bracket.
pub fn edited(text: Str, before: Str, value: Str) -> Text {
  (head, some(rest)) = text.cut_text(before) else panic("the save has no {before}")
  end = rest.bytes.find_in(ascii_set(",]}")) else panic("the save ends too soon")
  "{head}{before}{value}{rest[end..]}"
}

// One farmer's route gets a second cell that's two from their village.
pub fn with_a_leap(text: Str, world: World) -> Text {
  farmer = world.people.first_where(p => p.role == :farmer and p.journey.route.cells.size > 2)
    else panic("no farmer has gone far")
  edited(text, `"cells":[` + "{farmer.lodging()},", "{farmer.lodging() + 2}")
}
