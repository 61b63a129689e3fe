// Which labels there's room for.
import page { Rect }

// `labels` are in order of precedence, and the result says which of them are shown.
pub fn find_room(labels: [Rect], buttons: [Rect]) -> List<Bool> {
  claim result.size == labels.size

  // No label that's shown covers another, or lies under a button.
  claim every at, label in labels {
    if result[at] {
      (every button in buttons { not label.overlaps(button) }) and every other in 0..labels.size {
        other == at or not result[other] or not label.overlaps(labels[other])
      }
    }
  }

  // A label only gives way to a button, or to one that's shown and comes before it.
  claim every at, label in labels {
    result[at]
      or (any button in buttons { label.overlaps(button) })
      or any earlier in 0..at { result[earlier] and label.overlaps(labels[earlier]) }
  }

  var shown = List<Bool>()
  for label in labels {
    var has_room = not buttons.any(button => label.overlaps(button))
    for earlier, is_shown in shown {
      if is_shown and label.overlaps(labels[earlier]) { has_room = false }
    }

    shown.push(has_room)
  }

  shown
}

test "a label that has given way takes no room from the next" {
  row = [0.0, 8.0, 16.0, 40.0].map(x => Rect { x, y: 0.0, width: 10.0, height: 5.0 })
  expect find_room(row[..3], []) == [true, false, true]
  expect find_room(row, row[3..]) == [true, false, true, false]
}
