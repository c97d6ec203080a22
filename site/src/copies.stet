// A browser has no lock on its storage, so a tab that's behind can save over another's work. So all
// that she does also leaves a copy of the save, under a new key. A tab removes only the copies that
// it has read, once it has left its own.
import json
import page
import ./journal { Journal }
import ./saved { Saved }

pub const prefix = "week/"

// The page reads those that are there as it opens.
var read_keys = keys()

fn keys() -> List<Text> { Storage.keys(:local).filter(key => key.starts_with(prefix)) }

fn read(wanted: [Text]) -> List<Journal> {
  wanted
    .filter_map(key => saved.from_text(try Storage.get(:local, key)))
    .map(found => found.to_journal())
}

pub fn all() -> List<Journal> { read(keys()) }

// The copies that other tabs have left since this one last looked.
pub fn read_new() -> List<Journal> {
  new_keys = keys().filter(key => not @read_keys.has(key))
  @read_keys += new_keys
  read(new_keys)
}

pub fn leave(latest: Journal) {
  key = "{prefix}{page.uuid()}"
  if not Storage.set(:local, key, json.encode(Saved(latest))) { return }
  for old_key in @read_keys { _ = Storage.set(:local, old_key, none) }
  @read_keys = [key]
}
