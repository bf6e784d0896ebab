# The saved game of an imaginary adventure.
endian little

magic:      text[4]
version:    u16
seed:       u64be
player:     offset u32 -> Player
quests:     offset u32 nullable -> Quest
world:      offset u32 -> World
item_count: u16
items:      Item[item_count]

record Item {
  id:     u16
  weight: f32
  label:  cstring
}

record Player {
  name_size: u8
  name:      text[name_size]
  gold:      u32
  position:  Point
}

record Point { x: i16, y: i16 }

record Quest {
  title: cstring
  stage: u8
  next:  offset u32 nullable -> Quest
}

record World {
  width:  u8
  height: u8
  rows:   bytes[width][height]
}
