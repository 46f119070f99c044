type Digits = Int where 0 <= it < 100_000_000

test "a mobile number is the same however it's written" (digits: Digits) {
  rest = digits.zero_pad(8)
  (code, number) = each(("62", "8{rest}"), ("62", "812{rest}"), ("966", "5{rest}"))
  start = each(
    "0",
    "",
    "+{code} ",
    "+{code} 0",
    "+{code} (0)",
    "(+{code}) ",
    "00{code}",
    "00{code} 0",
    "{code}",
    "{code} 0",
  )

  expect international("{start}{number[..3]}-{number[3..]}") == "{code}{number}"
}

test "another country's number keeps its code" (digits: Digits) {
  number = "{each("60", "65", "81", "86", "55", "971")}{digits.zero_pad(8)}"
  expect international("{each("+", "00")}{number}") == number
}
