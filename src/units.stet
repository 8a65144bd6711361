// The names and quantities that the API takes. Each is checked once, as a request is read.

const name_characters = ascii_set("abcdefghijklmnopqrstuvwxyz0123456789-_")

// The manager names each person, stretch, gate and season. A name is also its id in a path.
pub type Name = Text
  where 1 <= it.size <= 64 and it.bytes.all(byte => name_characters.has(byte)),
    "must be 1 to 64 of a-z, 0-9, - and _"
