// The plain version of the map: a sorted list with no gaps, which shifts its entries on every edit.
// It shares no code with the map, so that one slip can't change both.

import gapped { Entry }

pub data Model { entries: List<Entry<Int, Int>> = [] }

fn Model.rank(self, key: Int) -> Int { @entries.partition_point(entry => entry.key < key) }

pub fn Model.get(self, key: Int) -> Int? {
  entry = try @entries.get(@rank(key))
  if entry.key == key { entry.value } else { none }
}

pub fn Model.put(edit self, key: Int, value: Int) -> Int? {
  previous = @remove(key)
  @entries.insert(@rank(key), Entry { key, value })
  previous
}

pub fn Model.remove(edit self, key: Int) -> Int? {
  previous = try @get(key)
  @entries.remove(@rank(key))
  previous
}

// Gives each entry its new key. If two would then share one, it returns the lowest such key
// instead.
pub fn Model.change_keys(edit self, new_key: fn(Int) -> Int) -> Int? {
  changed =
    @entries.map(entry => Entry { ..entry, key: new_key(entry.key) }).sorted_by(it => it.key)
  for index in 1..changed.size {
    if changed[index - 1].key == changed[index].key { return changed[index].key }
  }

  @entries = changed
  none
}
