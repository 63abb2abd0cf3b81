// What's painted on a car: its owner's reporting mark of 2 to 4 letters, and up to 6 digits.
import error

// Returns the one spelling that's stored, so that "utlx 0042" and "UTLX42" are the same car.
pub fn normalize(typed: Str) -> Text? {
  text = typed.upper_ascii()
  letters = try text.bytes.find_where(byte => byte is not 'A'..='Z')
  digits = text.bytes[letters..].strip_prefix(" ") else text.bytes[letters..]
  if not 2 <= letters <= 4 or digits.size > 6 { return none }
  "{text[..letters]} {try digits.parse_digits(10)}"
}

// The same for a number in a request, which gets 400 if it couldn't be a car's.
pub fn checked(typed: Str) -> Text {
  error.check_field("car", normalize(typed), "must be like UTLX 12345")
}

expect normalize(each("UTLX 42", "utlx42", "UTLX 000042")) == "UTLX 42"

expect normalize(each("", "UTLX", "UTLX ", "42", "U 1", "UTLXX 1", "UP 1234567", "UP -1", "UP é"))
  is none

test "a stored spelling is its own spelling" (typed: Text) {
  if normalize("UP{typed}") is some(number) { expect normalize(number) == number }
}
