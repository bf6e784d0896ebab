// The fields that have been read already, and that an offset may lead to. One key has several
// readings if the ends of windows make different fields of it.
import ./document { FieldId }
import ./framing { Bound }
import ./leeway { Leeway }
import ./sharing { Key }

// A field is loose if only offsets have reached it. One record or list may still take it as a part.
// If a second does, the two overlap. `parts` is how many fields are inside it, at any depth.
pub data Reading { field: FieldId, is_loose: Bool, parts: Size, leeway: Leeway }

pub type Readings {
  pub readonly first: Map<Key, Reading> = Map(),
  // Those that need one exact end are kept apart by that end, since there may be one for each of
  // thousands of windows.
  pub readonly later: Map<(Key, Int?), List<Reading>> = Map(),
}

pub fn Readings.new() -> Readings { Readings {} }

// The field with this key that would be read just the same under this bound.
pub fn Readings.find(self, key: Key, bound: Bound) -> edit Reading? {
  edit first = try @first.get(key)
  if first.leeway.allows(bound) { return first }

  for only_end in [some(Int(bound.end)), none] {
    edit others = @later.get((key, only_end)) else continue
    return others[others.find_where(other => other.leeway.allows(bound)) else continue]
  }

  none
}

// Finds a field for a record or a list to take as a part, after which it's no longer loose.
pub fn Readings.take_loose(edit self, key: Key, bound: Bound) -> Reading? {
  claim if result is some(taken) { taken.leeway.allows(bound) }

  edit reading = try @find(key, bound)
  if not reading.is_loose { return none }
  reading.is_loose = false
  reading
}

// Remembers a field that was read under this bound, unless an earlier one would be found for it.
pub fn Readings.add(edit self, take key: Key, reading: Reading, bound: Bound) {
  // It adds no other reading, and files this one under no other key.
  claim every filed, each in @first {
    (old @first).get(filed) == each or (filed == old key and each == reading)
  }

  claim every place, others in @later {
    every each in others {
      ((old @later).get(place) is some(earlier) and earlier.has(each))
        or (place.0 == old key and each == reading)
    }
  }

  if not @first.has(key) {
    @first[key] = reading
  } else if @find(key, bound) is none {
    @later.get_or_insert((key, reading.leeway.only_end()), []).push(reading)
  }
}
