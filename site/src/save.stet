// A plain as the text that the browser keeps.
import json { Json }
import ./pace { Pace }
import ./rules/world { World }

pub data Save { world: World, pace: Pace }
Save is Json { is_saved = true }

pub fn Save.to_text(self) -> Text { json.encode(self) }

// Returns none if the text can't be read, or its plain breaks a rule.
pub fn Save.from_text(text: Str) -> Save? {
  var save = try json.try_decode<Save>(text)
  save.world.enter_old_villages()
  if save.world.could_have_arisen() { save } else { none }
}
