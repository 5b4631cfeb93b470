// Which labs' names count as the same.
import unicode { name_key }

// A start refuses saved names that have one `name_key`, so those are always the same.
pub fn are_same(name: Str, other: Str) -> Bool {
  name_key(name) == name_key(other) or name_key(visible(name)) == name_key(visible(other))
}

fn visible(name: Str) -> Text {
  var kept = ""
  for letter in name.chars {
    if not is_invisible(letter) { kept.push_char(letter) }
  }

  kept
}

// Unicode's list leaves out the marks for annotations and pasted objects, which a browser hides
// too.
fn is_invisible(letter: Char) -> Bool {
  unicode.is_default_ignorable(letter) or letter is '\u{fff9}'..='\u{fffc}'
}
