// The names that players give to games, companies, trains and places.
import unicode

pub type Name = Text
  where is_name(it), "must be 1 to 40 printable characters, with no space at either end"

fn is_name(text: Str) -> Bool {
  1 <= text.char_count() <= 40
    and unicode.trim(text) == text
    and not text.char_list().any(char => char.is_unsafe_to_print())
}

// Whether a reader could take one name for the other.
pub fn look_alike(a: Str, b: Str) -> Bool { unicode.name_key(a) == unicode.name_key(b) }

test is_name {
  "Pen-y-bryn" => true
  "Črni Vrh"   => true
  ""           => false
  " Summit"    => false
  "Sum\nmit"   => false
}

expect look_alike("Summit", "SUMMIT") and not look_alike("Summit", "Summer")
