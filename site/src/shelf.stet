// Where the browser keeps plains. Each tab has its own in `:session`, and the one that was revised
// last, by an edit or by Undo, is also in `:local`, for new tabs and later visits. Beside each is a
// mark, which is new for every revision that's saved, so a tab can tell whether the plain in
// `:local` is the one that it's watching.
import page
import ./save { Save }

const plain_key = "plain"
const mark_key = "plain.mark"

pub type Found = nothing | unreadable | kept(Save)

pub fn take_down() -> Found {
  text = Storage.get(:session, plain_key) else (adopt_last_revised() else return :nothing)
  if Save.from_text(text) is some(save) { return :kept(save) }

  // The first valley takes the place of this text, but not of a sound plain with the same mark.
  if Storage.get(:local, plain_key) == text { _ = Storage.set(:local, mark_key, none) }
  _ = Storage.set(:session, mark_key, none)
  :unreadable
}

fn adopt_last_revised() -> Text? {
  _ = Storage.set(:session, mark_key, Storage.get(:local, mark_key))
  Storage.get(:local, plain_key)
}

// `is_revised` is whether it has been since it was last put away. Returns false if the browser
// won't keep it.
pub fn put_away(save: Save, is_revised: Bool) -> Bool {
  text = save.to_text()
  is_kept_for_this_tab = Storage.set(:session, plain_key, text)
  is_kept_for_later = if is_revised {
    mark = page.uuid()
    Storage.set(:local, plain_key, text)
      and Storage.set(:local, mark_key, mark)
      and Storage.set(:session, mark_key, mark)
  } else {
    Storage.get(:local, mark_key) != Storage.get(:session, mark_key)
      or Storage.set(:local, plain_key, text)
  }

  is_kept_for_this_tab and is_kept_for_later
}
