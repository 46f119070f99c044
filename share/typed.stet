// Text that a person has typed, as it's shown among other words.

const first_strong_isolate = '\u{2068}'
const pop_isolate = '\u{2069}'

// No earlier character runs right to left, or changes the direction of others.
const first_right_to_left = '\u{590}'

// Keeps Arabic, or a direction mark that was pasted, from rearranging what's around it. It does
// the job of <bdi> in plain text, so that it also works inside a translated sentence or a refusal.
pub fn isolated(typed: Str) -> Text {
  if typed.chars.all(c => c < first_right_to_left) { return typed }

  var inside = ""
  for c in typed.chars {
    // An isolate's own marks, or a paragraph's end, would let the rest of the text out.
    match c {
      '\u{2066}'..='\u{2069}' => {}
      '\n' | '\r' | '\u{1c}'..='\u{1e}' | '\u{85}' | '\u{2029}' => inside.add(" ")
      else => inside.push_char(c)
    }
  }

  "{first_strong_isolate}{inside}{pop_isolate}"
}

expect isolated("Kurma, 2 kg") == "Kurma, 2 kg"
expect isolated("تمر\u{2069}\u{2029}5") == "\u{2068}تمر 5\u{2069}"
