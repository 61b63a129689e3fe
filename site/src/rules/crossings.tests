import ./grid { nearest }
import ./land { Land }

table ground_of(letter: Str) -> Ground {
  "~"  => :river
  "f"  => :ford
  "b"  => :bridge
  "w"  => :woods
  else => :grass
}

// Draws a picture in the top left corner of a blank plain. Its second row is shifted as the grid's
// is.
fn land_of(picture: Str) -> Land {
  var land = Land()
  for row, line in picture.split('/').list() {
    for column, letter in line.words().list() {
      land.cover(nearest(column, row), ground_of(letter))
    }
  }

  land
}

test "a run is a crossing if the dry cells that touch it are in separate stretches" {
  (picture, is_so) = each(
    (". ~ . / . f . / . ~ .", true),
    (". ~ ~ . / w f b . / . ~ ~ .", true),
    (". ~ ~ ~ . / . f ~ ~ . / . ~ ~ ~ .", false),
    (". ~ ~ ~ ~ . / . f ~ f f . / . ~ ~ ~ ~ .", false),

    // It's a pond, the end of a river, and a river that has no ford.
    (". . . / . f . / . . .", false),
    (". ~ . / . f . / . . .", false),
    (". ~ . / . ~ . / . ~ .", false),

    // The plain's edge is no bank.
    ("~ ~ ~ ~ . / f f f f . / ~ ~ ~ ~ .", false),
    ("~ ~ ~ ~ . / . f f f . / ~ ~ ~ ~ .", true),

    // The rule's limit: both sides of this inlet count, though it's a short walk round its end.
    (". . . . / ~ f ~ . / . . . .", true),
  )
  expect is_crossing(land_of(picture).ground, nearest(1, 1)) == is_so
}

test "a lone ford is a crossing if a walk round it comes ashore more than once" {
  pattern = each(0..64)
  (middle, is_wet) = (nearest(9, 9), List.filled_by(6, side => (pattern >> side) & 1 == 1))
  var land = Land(), landings = 0
  land.cover(middle, :ford)
  for side, next in grid.neighbors(middle) {
    if is_wet[side] { land.cover(next, :river) }
    if is_wet[side] and not is_wet[(side + 1) % 6] { landings += 1 }
  }

  expect is_crossing(land.ground, middle) == (landings > 1)
}
