// The names that players give to games, companies, trains and places.
import unicode

pub type Name = Text
  where is_name(it), "must be 1 to 40 printable characters, with no space at either end"

fn is_name(text: Str) -> Bool {
  1 <= text.char_count() <= 40
    and unicode.trim(text) == text
    and not text.char_list().any(char => char.is_unsafe_to_print())
}

// Names have the same key if they differ only in case, in space at either end, or in how an
// accented letter is encoded. Other look-alikes, such as a letter from another alphabet, have
// different keys. A key is slow to make, so to compare many names, make each one's just once.
pub fn key(name: Str) -> Text { unicode.name_key(name) }

test is_name {
  "Pen-y-bryn" => true
  "Črni Vrh"   => true
  ""           => false
  " Summit"    => false
  "Sum\nmit"   => false
}

expect key("Summit") == key("SUMMIT") and key("Summit") != key("Summer")
expect key("Ann") != key("\u{410}nn")  // That's a Cyrillic A.
