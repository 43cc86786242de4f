// The names and numbers that requests are made of. Each one's range is part of its type, so it's
// checked once, where it's read from a request or from the disk.

pub type Name = Text where is_name(it)
pub type Minutes = Int where 0 <= it <= 24 * 60

// How many runs may pass between two measurements of the reference car.
pub type Interval = Int where 1 <= it <= 500

// A name has none of the protocol's punctuation, and can't be taken for "-", which means none.
fn is_name(text: Str) -> Bool {
  1 <= text.size <= 32
    and text[0] != '-'
    and text.bytes.all(c => c is 'a'..='z' | 'A'..='Z' | '0'..='9' | '-' | '_' | '.')
}
