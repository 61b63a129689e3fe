// Names for people and places.
import ./grid { Cell }
import ./land { Ground, Land }
import ./memory { PersonId }
import ./register { VillageId }

const given_names = words(
  "Agnes Hob Maud Wat Joan Piers Cecily Col Edith Giles Alys Ralf Sibyl Hugh Avice Simkin Emma Odo Rose"
)

// There are 19 given names, and 17 bynames in a row. Those are both prime, so people can take the
// next of each in turn, and use every pair before they go on to the next row.
const bynames = [
  words(
    "Webb Lark Reed Frost Finch Moss Brook Swift Thorne Hare Gosling Pike Lamb Wren Sparrow Dunn Fox"
  ),
  words(
    "Cooper Dyer Fuller Mason Carter Baker Tanner Sawyer Potter Glover Miller Smith Wright Ward Cook Page Day"
  ),
  words(
    "Heath Marsh Wood Hill Dale Field Lane Green Banks Wells Moor Holt Shaw Croft Stone Lea Combe"
  ),
  words(
    "Crane Drake Rook Hawk Dove Swan Jay Teal Crow Heron Kite Coot Quail Snipe Raven Martin Pye"
  ),
  words(
    "Short Long Bright Sharp Wise Young Strong Little Merry Noble Hardy Blunt Gray White Black Brown Russet"
  ),
  words(
    "Birch Alder Hazel Rowan Sedge Briar Broom Furze Yarrow Tansy Sorrel Clover Barley Rye Flax Nettle Sage"
  ),
  words(
    "Bell Buck Hart Roe Bull Colt Brock Otter Roach Tench Perch Winter Summer Snow Gale Rain Starr"
  ),
]

const stems = words(
  "Ash Bram Cold Dun Elm Fern Gold Hay Ivy Kings Long Mill Nor Oak Pen Rush Stan Thorn Wil Yar Har Lin Sut"
)

const open_endings = words("ton bury stow wick ham by")

// No market's name ends as a village's does. The two counts, 29 and 7, are prime as well.
const village_stems = words(
  "Apple Bar Cal Dray Eas Fox Gar Hal Ick Kel Lang Mar Net Ot Pud Quen Rad Sax Tat Up Wen Yax Bid Bur Den Far Hem Os Shel"
)

const village_endings = words("thorpe cote worth ley stead well mere")

fn words(text: Str) -> List<Text> { text.words().list().map(word => "{word}") }

// No id is used twice on a plain, so no name is. Once every row is spent, names get a number.
pub fn of_person(id: PersonId) -> Text {
  rows_spent = id / (given_names.size * bynames[0].size)
  (row, namesakes) = (bynames[rows_spent % bynames.size], rows_spent / bynames.size)
  name = "{given_names[id % given_names.size]} {row[id % row.size]}"
  if namesakes == 0 { name } else { "{name} no. {namesakes + 1}" }
}

pub fn of_village(id: VillageId) -> Text {
  name = village_stems[id % village_stems.size] + village_endings[id % village_endings.size]
  namesakes = id / (village_stems.size * village_endings.size)
  if namesakes == 0 { name } else { "{name} no. {namesakes + 1}" }
}

// A place is named for what's near it, and gets the first such name that isn't taken.
pub fn of_place(land: Land, place: Cell, taken: [Text]) -> Text {
  for ending in landmark_endings(land, place)
      + [open_endings[place % open_endings.size]]
      + open_endings {
    for offset in 0..stems.size {
      name = stems[(place + offset) % stems.size] + ending
      if not taken.has(name) { return name }
    }
  }

  "Cross {place}"
}

fn landmark_endings(land: Land, place: Cell) -> List<Text> {
  nearby = grid.within(place, 2).map(cell => land.ground[cell])
  landmarks: List<(Ground, Text)> = [
    (:bridge, "bridge"), (:ford, "ford"), (:river, "bourne"), (:woods, "hurst"),
  ]
  landmarks.filter(((ground, _)) => nearby.has(ground)).map(((_, ending)) => ending)
}

test "a place by a ford is named for it, and no name is given twice" {
  var land = Land()
  land.cover(2, :ford)
  expect of_place(Land(), 0, []) == "Ashton"
  expect of_place(land, 0, []) == "Ashford"
  expect of_place(land, 0, ["Ashford"]) == "Bramford"
}
