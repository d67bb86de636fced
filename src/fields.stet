// Converts between a field's bytes and the text that a person reads or types.
import time { Date }
import ./cp437
import ./layout { Field }

const date_width = Field.date.width

// Fields are padded with spaces, but some old tools ended them with a zero byte and left junk after
// it.
pub fn read_text(field: [u8]) -> Text {
  cp437.decode(field[..field.find_or_end(0)].trim_end_chars(" "))
}

// Reads a date that's written as CCYYMMDD.
pub fn read_date(field: [u8]) -> Date? {
  if field.size != date_width { return none }
  Date.parse(concat([field[..4], "-", field[4..6], "-", field[6..]]))
}

// A valid date reads as YYYY-MM-DD, and any other as it's stored.
pub fn read_credit(field: Field, stored: [u8]) -> Text {
  if field == :date and read_date(stored) is some(date) { "{date}" } else { read_text(stored) }
}

// Why text can't be stored.
pub type Misfit = too_long(size: Int, width: Int) | no_such_character(Char) | not_a_date

pub spec fn can_spell(text: Str, width: Int) -> Bool {
  chars = text.chars.remaining()
  chars.size <= width and chars.all(char => cp437.encode_char(char) is not none)
}

pub spec fn is_date(text: Str) -> Bool {
  text.is_empty() or Date.parse(text) is not none or read_date(text) is not none
}

// The field is all of the text's characters, in order, and then spaces.
pub spec fn spells(field: [u8], text: Str) -> Bool {
  chars = text.chars.remaining()
  chars.size <= field.size and every at in 0..field.size {
    if at < chars.size { cp437.encode_char(chars[at]) == field[at] } else { field[at] == ' ' }
  }
}

// The field is the date's digits as they were typed, or is blank if nothing was.
pub spec fn spells_date(field: [u8], text: Str) -> Bool {
  typed = text.bytes
  match typed.size {
    0 => field == "        ".bytes
    8 => field == typed
    10 => typed[4] == '-' and typed[7] == '-' and field == typed[..4] + typed[5..7] + typed[8..]
    else => false
  }
}

// Encodes all of the text and pads it to the width, or fails.
pub fn write_text(text: Str, width: Size) -> List<u8> {
  claim succeeds == can_spell(text, width)
  claim if succeeds { result.size == width and spells(result, text) }

  var field = List<u8>()
  for char in text.char_list() {
    field.push(cp437.encode_char(char) else fail Misfit.no_such_character(char))
  }

  if field.size > width { fail Misfit.too_long(field.size, width) }
  field.grow_to(width, ' ')
  field
}

// Takes YYYY-MM-DD, or CCYYMMDD as it's stored. Empty text makes a blank date.
pub fn write_date(text: Str) -> List<u8> {
  claim if succeeds { spells_date(result, text) }
  claim succeeds == is_date(text)

  typed = text.bytes
  if typed.is_empty() { return List.filled(date_width, u8(' ')) }
  if read_date(typed) is not none { return copy typed }
  if Date.parse(typed) is none { fail Misfit.not_a_date }
  concat([typed[..4], typed[5..7], typed[8..]])
}

pub fn write_credit(field: Field, text: Str) -> List<u8> {
  if field == :date { write_date(text) } else { write_text(text, field.width) }
}

expect write_text("é░", 3) == [0x82, 0xb0, ' ']
expect write_text("ééé", 3) == [0x82, 0x82, 0x82]
expect write_text("abcd", 3) fails :too_long(4, 3)
expect write_text("a€", 3) fails :no_such_character('€')
expect write_date(each("1996-02-29", "19960229")) == "19960229".bytes
expect write_date("") == "        ".bytes
expect write_date(each("1997-02-29", "1996-2-9", "1996-0229", "199602290", "-")) fails :not_a_date
expect read_text(" Acid  Rain  ") == " Acid  Rain"
expect read_text("Rain \u{0}junk") == "Rain"
expect read_date("19960229") == Date.of(1996, 2, 29)
expect read_date(each("19970229", "96-02-29", "        ", "+1960229", "199602")) is none
