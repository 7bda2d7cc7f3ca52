// Says what's stored under one key, whether or not this tab's last save there worked.
//
// Stet's slot can't. Once a save has failed, it holds on to the value that it couldn't save, and
// ignores the storage until it's next set. So the logbook and the bookmarks are each saved in the
// same way: look at the shelf, lay what's waiting over that, and set the slot.
import page { StorageArea }

// `text` is what was there at the last look.
pub type Shelf { area: StorageArea, key: Text, text: Text? }

pub fn Shelf.new(area: StorageArea, key: Str) -> Shelf {
  Shelf { area, key, text: Storage.get(area, key) }
}

// Returns true if the text has changed since the last look.
pub fn Shelf.look_again(edit self) -> ignorable Bool {
  replace(edit @text, Storage.get(@area, @key)) != @text
}

// Gives none if nothing that can be read was there.
pub fn Shelf.read<T>(self, from_text: fn(Str) -> T?) -> T? { from_text(try @text) }
