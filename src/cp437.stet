// Code page 437, the IBM PC's character set, in which SAUCE stores its text.

// The characters of the bytes from 0x80 to 0xFF. The last is a no-break space.
const upper_half: List<Char> = [
  "ÇüéâäàåçêëèïîìÄÅÉæÆôöòûùÿÖÜ¢£¥₧ƒ",
  "áíóúñÑªº¿⌐¬½¼¡«»░▒▓│┤╡╢╖╕╣║╗╝╜╛┐",
  "└┴┬├─┼╞╟╚╔╩╦╠═╬╧╨╤╥╙╘╒╓╫╪┘┌█▄▌▐▀",
  "αßΓπΣσµτΦΘΩδ∞φε∩≡±≥≤⌠⌡÷≈°∙·√ⁿ²■\u{a0}",
].join("").char_list()

const first_control_picture: u32 = 0x2400

// A control code becomes its picture, such as ␛, so that a file can't send commands to the
// terminal.
fn decode_byte(byte: u8) -> Char {
  match byte {
    0..=0x1f => Char.of(first_control_picture + u32(byte)) else panic("each code has a picture")
    0x20..=0x7e => Char(byte)
    0x7f => '␡'
    else => upper_half[byte - 0x80]
  }
}

pub fn decode(bytes: [u8]) -> Text {
  var text = ""
  for byte in bytes { text.push_char(decode_byte(byte)) }
  text
}

// Control codes are refused, since a zero byte ends a field and 0x1A ends a file for old readers.
pub fn encode_char(char: Char) -> u8? {
  claim if result is some(byte) { byte >= 0x20 and decode_byte(byte) == char }

  if char is ' '..='~' { return u8(Int(char)) }
  u8(0x80 + try upper_half.find(char))
}

expect encode_char(each('\n', '\u{0}', '\u{1a}', '\u{7f}', '␛', '€', 'ø')) is none

test "every printable byte is encoded as itself" {
  byte = u8(each(0x20..256))
  if byte != 0x7f { expect encode_char(decode_byte(byte)) == byte }
}

expect decode([0x41, 0x80, 0x82, 0xb0, 0xdb, 0xe1, 0xfe, 0xff]) == "AÇé░█ß■\u{a0}"
expect decode([0x1b, '[', 0x0a, 0x7f]) == "␛[␊␡"

test "every byte is safe to print" {
  expect not decode_byte(u8(each(0..256))).is_unsafe_to_print()
}
