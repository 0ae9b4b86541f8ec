// How much space a name takes on a phone, in pixels.
import ../slim { tiny_pixels }

pub const font_size = 9.0
pub const line_height = 13.0

// How far letters reach above and below their baseline, and how far that is below a line's middle.
pub const ascent = 8.5
pub const descent = 2.5
pub const drop = 3.0

// The reader's font isn't known, so this allows for a wide one. No name is narrower than a tiny
// district, so none fits inside one.
pub fn half_width(name: Str) -> F64 {
  (max(font_size * name.chars.map(ems_of).sum(), tiny_pixels) / 2.0).ceil()
}

// These are DejaVu Sans's widths, rounded up, for all but rare letters. Arial's are narrower.
fn ems_of(letter: Char) -> F64 {
  match letter {
    ' ' | 'i' | 'j' | 'l' | 'I' | '.' | ',' | ':' | ';' | '\'' | '|' => 0.34
    'f' | 'r' | 't' | '(' | ')' | '[' | ']' | '-' | '/' | '!' => 0.42
    'm' | 'w' | 'æ' | 'œ' | 'ω' | 'ж' | 'ф' | 'ш' | 'щ' | 'ы' | 'ю' | 'љ' | 'њ' => 1.03
    'M' | 'W' => 1.0
    'a'..='z' | '0'..='9' => 0.64
    'A'..='Z' => 0.79
    ' '..='~' => 1.02
    'ß'..='ÿ' | 'ά'..='ψ' | 'а'..='џ' => 0.76
    // These are the other small alphabets, and then Chinese, Japanese and Korean.
    '\u{0}'..='\u{7ff}' | '\u{2e80}'..='\u{d7ff}' => 1.1
    else => 1.35
  }
}
