// Ways to reach someone.

pub type ShortText = Text where it.char_count() <= 100, "Keep this to 100 characters."

pub type Phone = Text where is_phone(it), "Enter a phone number, such as 0812 3456 7890."

fn is_phone(text: Str) -> Bool {
  text.size <= 24 and text.bytes.all(c => c is '0'..='9' | '+' | '-' | ' ' | '(' | ')')
}

// Either may be blank.
pub data Contact { room: ShortText = "", phone: Phone = "" }

const indonesia = "62"
const saudi_arabia = "966"

// A number with its country's code, for WhatsApp. It's none if there's no number, as in "-".
pub fn international(phone: Str) -> Text? {
  digits = phone.bytes.filter(c => c.is_digit()).utf8_lossy()
  zeros = try digits.bytes.find_where(c => c != '0')
  number = digits[zeros..]

  // A pilgrim has a number from home, or a Saudi SIM. Mobiles start with 8 at home, and 5 there.
  has_code = zeros >= 2 or (zeros == 0 and phone.has('+'))
  if not has_code {
    if number.starts_with("5") and number.size == 9 { return "{saudi_arabia}{number}" }
    if number.starts_with("8") or zeros == 1 { return "{indonesia}{number}" }
  }

  // People often keep their number's 0 after the code.
  for code in [indonesia, saudi_arabia] {
    if number.strip_prefix("{code}0") is some(rest) { return "{code}{rest}" }
  }

  Text(number)
}

expect international(each("0812-555 01", "+62 812 55501", "0062 (812) 55501")) == "6281255501"
expect international(each("", "-", "+", "00")) is none
