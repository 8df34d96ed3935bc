// Capitals that can be bent from glass tube. Each is six units wide and ten high, and is drawn
// from its top left corner.

pub const height = 10.0
const width = 6.0
const pitch = 9.0

table glyph(letter: u8) -> Str {
  'A'  => "m0 10 v-7 a3 3 0 0 1 6 0 v7 m-6 -4 h6"
  'B'  => "v10 h3.3 a2.7 2.7 0 0 0 0 -5.4 h-3.3 h3 a2.3 2.3 0 0 0 0 -4.6 z"
  'C'  => "m6 2.5 a3 2.5 0 0 0 -6 0 v5 a3 2.5 0 0 0 6 0"
  'D'  => "v10 h2 q4 0 4 -4 v-2 q0 -4 -4 -4 z"
  'E'  => "m5.5 0 h-5.5 v10 h5.5 m-5.5 -5 h4"
  'F'  => "m6 0 h-5.5 v10 m0 -5 h4"
  'G'  => "m6 2.5 a3 2.5 0 0 0 -6 0 v5 a3 2.5 0 0 0 6 0 v-2 h-2.5"
  'H'  => "v10 m6 0 v-10 m-6 5 h6"
  'I'  => "m1 0 h4 m-2 0 v10 m-2 0 h4"
  'J'  => "m6 0 v7 a3 3 0 0 1 -6 0"
  'K'  => "v10 m6 -10 l-6 6 m2 -2 l4 6"
  'L'  => "m0.5 0 v10 h5.5"
  'M'  => "m-0.3 10 v-10 l3.3 6 l3.3 -6 v10"
  'N'  => "m0 10 v-10 l6 10 v-10"
  'O'  => "m0 3 a3 3 0 0 1 6 0 v4 a3 3 0 0 1 -6 0 z"
  'P'  => "m0 10 v-10 h3 a3 3 0 0 1 0 6 h-3"
  'R'  => "m0 10 v-10 h3 a2.8 2.8 0 0 1 0 5.6 h-3 m3 0 l3 4.4"
  'S'  => "m5.8 1.8 c-1 -2.8 -5.6 -2.2 -5.6 0.8 c0 3 5.8 1.6 5.8 4.8 c0 3.2 -5.2 3.4 -6 0.6"
  'T'  => "h6 m-3 0 v10"
  'U'  => "v7 a3 3 0 0 0 6 0 v-7"
  'V'  => "l3 10 l3 -10"
  'W'  => "m-0.5 0 l1.5 10 l2 -6 l2 6 l1.5 -10"
  'X'  => "l6 10 m0 -10 l-6 10"
  'Y'  => "l3 5 l3 -5 m-3 5 v5"
  '.'  => "m2 9.8 v0.2"
  ','  => "m2 9.5 l-1 2.5"
  else => ""
}

pub fn length(words: Str) -> F64 { F64(words.size - 1) * pitch + width }

// A path that spells the words in a row, centered on the origin.
pub fn across(words: Str) -> Text {
  var path = ""
  for i, letter in words.bytes {
    path.add("M{F64(i) * pitch - length(words) / 2.0} {-height / 2.0} {glyph(letter)} ")
  }

  path
}

// A path that spells the word in a column, going down from the origin.
pub fn down(word: Str) -> Text {
  var path = ""
  for i, letter in word.bytes { path.add("M{-width / 2.0} {i * 14} {glyph(letter)} ") }
  path
}

expect across("T T") == "M-12 -5 h6 m-3 0 v10 M-3 -5  M6 -5 h6 m-3 0 v10 "
