// The names that people choose. They have one spelling each, so that "Truck" and "truck" can't be
// two details that never clash, and one person's name can't pass for another's.

const word_bytes = ascii_set("abcdefghijklmnopqrstuvwxyz0123456789_-")

fn is_word(text: Str) -> Bool {
  1 <= text.size <= 40 and text.skip(0, word_bytes) == text.size
}

// A person's name, or a detail's.
pub type Name = Text where is_word(it), "must be 1 to 40 of a-z, 0-9, _ and -"

expect Name.of("handover_time") is not none
expect Name.of(each("", "Truck", "a b", "a:b", "é", "a".repeat(41))) is none
