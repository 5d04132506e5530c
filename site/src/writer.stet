// How a value is saved in the browser's storage, which other tabs share and which may be full.
import json { Json }
import storage

// Saves what `reader` has under `key`. A slot stops following other tabs once a save of its own has
// failed, so the reader never saves, and the slot here is never read. The caller makes the reader,
// since Stet only checks a saved name that's written out in the call of `storage.slot`.
pub helper writer<T: Json + Copy + Owned>(key: Str, default: T, reader: storage.slot<T>) {
  live slot = storage.slot(key, default, shows_notice: false)

  // Returns false if there was no room. Either way, the reader then has what's stored.
  pub fn save(value: T) -> ignorable Bool {
    @slot.set(value)
    reader.read_again()
    not @slot.has_failed
  }
}
