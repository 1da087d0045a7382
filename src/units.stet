// Names and amounts. Each one's range is part of its type, so it's checked once, where it's read
// from a request or from the disk.

pub type Name = Text where is_name(it)

fn is_name(text: Str) -> Bool {
  1 <= text.size <= 64
    and text.bytes.all(c => c is 'a'..='z' | 'A'..='Z' | '0'..='9' | '-' | '_' | '.')
}

pub type Material = wax | pmma | zirconia | titanium | cocr
