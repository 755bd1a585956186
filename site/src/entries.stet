// Reads what's typed in a field whose mistakes the page explains in its own words.
import unicode

// The digits may be of any script, and have commas where the page would write them.
pub fn whole_number(typed: Str) -> Int? {
  var spelled = ""
  for character in unicode.trim(typed).chars {
    match unicode.digit_value(character) {
      some(digit) => spelled.add("{digit}")
      none => spelled.push_char(character)
    }
  }

  number = try spelled.replace(",", "").to_int()
  if spelled.has(',') and spelled != number.with_commas() { none } else { number }
}
