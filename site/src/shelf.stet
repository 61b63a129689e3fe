// Where the browser keeps the plain.
import ./save { Save }

const plain_key = "plain"

pub type Found = nothing | unreadable | kept(Save)

pub fn take_down() -> Found {
  text = Storage.get(:local, plain_key) else return :nothing
  :kept(Save.from_text(text) else return :unreadable)
}

// Returns false if the browser won't keep it.
pub fn put_away(save: Save) -> Bool { Storage.set(:local, plain_key, save.to_text()) }
