fn days_in(year: Int, month: Int) -> Int {
  is_leap = year % 4 == 0 and (year % 100 != 0 or year % 400 == 0)
  match month {
    2 => if is_leap { 29 } else { 28 }
    4 | 6 | 9 | 11 => 30
    1..=12 => 31
    else => 0
  }
}

test "a date is taken in either form just if the calendar has it" {
  year = each(1, 1900, 1996, 1997, 2000, 9999)
  for month in 0..=13 {
    for day in 0..=32 {
      dashed = "{year.zero_pad(4)}-{month.zero_pad(2)}-{day.zero_pad(2)}"
      digits = "{year.zero_pad(4)}{month.zero_pad(2)}{day.zero_pad(2)}"
      for text in [dashed, digits] {
        if 1 <= day <= days_in(year, month) {
          expect write_date(text) == digits.bytes
          expect read_date(digits) is some(date) and "{date}" == dashed
        } else {
          expect write_date(text) fails :not_a_date
        }
      }
    }
  }
}
