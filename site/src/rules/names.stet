// Names for people and places.
import ./grid { Cell }
import ./land { Ground, Land }
import ./memory { PersonId }

const given_names = words(
  "Agnes Hob Maud Wat Joan Piers Cecily Col Edith Giles Alys Ralf Sibyl Hugh Avice Simkin Emma Odo Rose"
)

const bynames = words(
  "Webb Lark Reed Frost Finch Moss Brook Swift Thorne Hare Gosling Pike Lamb Wren Sparrow Dunn Fox"
)

const stems = words(
  "Ash Bram Cold Dun Elm Fern Gold Hay Ivy Kings Long Mill Nor Oak Pen Rush Stan Thorn Wil Yar Har Lin Sut"
)

const open_endings = words("ton bury stow wick ham by")

fn words(text: Str) -> List<Text> { text.words().list().map(word => "{word}") }

pub fn of_person(id: PersonId) -> Text {
  "{given_names[id % given_names.size]} {bynames[id % bynames.size]}"
}

// A place is named for what's near it, and gets the first such name that isn't taken.
pub fn of_place(land: Land, place: Cell, taken: [Text]) -> Text {
  for ending in landmark_endings(land, place)
      + [open_endings[place % open_endings.size]]
      + open_endings {
    for offset in 0..stems.size {
      name = stems[(place + offset) % stems.size] + ending
      if not taken.has(name) { return name }
    }
  }

  "Cross {place}"
}

fn landmark_endings(land: Land, place: Cell) -> List<Text> {
  nearby = grid.within(place, 2).map(cell => land.ground[cell])
  landmarks: List<(Ground, Text)> = [
    (:bridge, "bridge"), (:ford, "ford"), (:river, "bourne"), (:woods, "hurst"),
  ]
  landmarks.filter(((ground, _)) => nearby.has(ground)).map(((_, ending)) => ending)
}

test "a place by a ford is named for it, and no name is given twice" {
  var land = Land()
  land.cover(2, :ford)
  expect of_place(Land(), 0, []) == "Ashton"
  expect of_place(land, 0, []) == "Ashford"
  expect of_place(land, 0, ["Ashford"]) == "Bramford"
}
