// When the plain is saved, and what's said if it can't be. shelf.stet knows where it goes.
import widgets/toasts
import ./pace { Pace }
import ./save { Save }
import ./session
import ./shelf
import ./timing

// A reload may lose five seconds of watching, and this leaves some over for a slow frame.
const time_between_saves = 3s

// Nothing that's saved can change unless this does.
data Version { revision: Int, day: Size, minute: Int, pace: Pace }

var saved_version: Version? = none
var has_failed_to_save = false

pub fn save_changes() {
  version = Version {
    revision: session.revision,
    day: session.plain.day,
    minute: session.plain.minute,
    pace: timing.pace,
  }

  if @saved_version == version { return }
  is_revised = version.revision > (@saved_version?.revision else 0)
  if shelf.put_away(Save { world: session.plain, pace: version.pace }, is_revised) {
    @saved_version = version
  } else if not @has_failed_to_save {
    @has_failed_to_save = true
    warn("This browser won't save the plain, so a reload will lose what's new.")
  }
}

fn warn(message: Str) { toasts.show(message, kind: :warning, duration: 15s) }

task own_up_to_a_lost_save {
  if session.found is :unreadable {
    warn("The saved plain couldn't be read, so this is the first valley.")
  }
}

task save_now_and_then {
  loop {
    save_changes()
    await sleep(time_between_saves)
  }
}

// A paused page may be in the middle of a skip, and a phone may close a hidden one unannounced.
task save_on_leaving {
  loop {
    await Window.wait_for(["pagehide", "visibilitychange"])
    save_changes()
  }
}
