const hidden: List<Text> = [
  "\u{ad}", "\u{34f}", "\u{200b}", "\u{200c}", "\u{200d}", "\u{200e}", "\u{200f}", "\u{202e}",
  "\u{2060}", "\u{fe0f}", "\u{feff}", "\u{fffc}", "\u{e0041}",
]

type Hidden = Int where 0 <= it < hidden.size

// Each character of a name may have an invisible one after it.
data Letter { shown: Char, after: Hidden? }

test "invisible characters don't make a new name, wherever they are" (
  first: Hidden,
  letters: List<Letter>,
) {
  var plain = "", disguised = copy hidden[first]
  for Letter { shown, after } in letters {
    plain.push_char(shown)
    disguised.push_char(shown)
    if after is some(at) { disguised.add(hidden[at]) }
  }

  expect are_same(plain, disguised, :ignoring_invisibles)
  expect are_same(disguised, plain, :ignoring_invisibles)
}

test "an invisible character can't shield a space, or part a letter from its accent" {
  mark = hidden[each(0..hidden.size)]
  expect are_same("Älpha", "{mark} a{mark}\u{308}lpha {mark}", :ignoring_invisibles)
  different = each("Älpha{mark}", "Al {mark}pha", "Alph{mark}")
  expect not are_same("Alpha", different, :ignoring_invisibles)
}
