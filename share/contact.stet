// Ways to reach someone.

pub type ShortText = Text where it.char_count() <= 100, "Keep this to 100 characters."

pub type Phone = Text where is_phone(it), "Enter a phone number, such as 0812 3456 7890."

fn is_phone(text: Str) -> Bool {
  text.size <= 24 and text.bytes.all(c => c is '0'..='9' | '+' | '-' | ' ' | '(' | ')')
}

// Either may be blank.
pub data Contact { room: ShortText = "", phone: Phone = "" }

// A number with its country's code, so that it works from Saudi Arabia. One that starts with a
// single 0 is taken to be Indonesian. It's none if there's no number, as in "-".
pub fn international(phone: Str) -> Text? {
  digits = phone.bytes.filter(c => c.is_digit()).utf8_lossy()
  if digits.bytes.all(c => c == '0') { return none }
  if digits.strip_prefix("00") is some(rest) { return Text(rest) }
  if digits.strip_prefix("0") is some(rest) { return "62{rest}" }
  digits
}

expect international(each("0812-555 01", "+62 812 55501", "0062 (812) 55501")) == "6281255501"
expect international(each("", "-", "+", "00")) is none
