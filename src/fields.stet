// Converts between a field's bytes and the text that a person reads or types.
import time { Date }
import ./cp437

// Fields are padded with spaces, but some old tools ended them with a zero byte and left junk after
// it.
pub fn read_text(field: [u8]) -> Text {
  cp437.decode(field[..field.find_or_end(0)].trim_end_chars(" "))
}

// Reads a date that's written as CCYYMMDD.
pub fn read_date(field: [u8]) -> Date? {
  if field.size != 8 { return none }
  Date.parse(concat([field[..4], "-", field[4..6], "-", field[6..]]))
}

expect read_text(" Acid  Rain  ") == " Acid  Rain"
expect read_text("Rain \u{0}junk") == "Rain"
expect read_date("19960229") == Date.of(1996, 2, 29)
expect read_date(each("19970229", "96-02-29", "        ", "+1960229", "199602")) is none
