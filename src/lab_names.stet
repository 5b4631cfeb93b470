// The rule that keeps labs' names apart. Case and spaces at the ends never make a new name.
//
// A change is refused if it gives a lab another's name, even with invisible characters in either.
// A lab may keep the name that it has.
//
// A start is refused only if two saved names are the same with their invisible characters counted.
// It asks less because earlier releases saved names that differ only invisibly, and those books
// still have to open.
//
// state.stet enforces both, and `labs.save` tells the person first.
import unicode { name_key }
import ./state { State }

// A change's rule ignores invisible characters, and a start's counts them.
pub type Comparison = ignoring_invisibles | counting_invisibles

// A start has an empty `before`, so every name is then new.
pub fn gives_no_taken_name(before: State, after: State, comparison: Comparison) -> Bool {
  claim if all_differ(after, comparison) { result }

  after.labs.all_changes(
    before.labs,
    (id, was, now) => now?.name == was?.name or not has_taken_name(after, id, comparison),
  )
}

fn has_taken_name(db: State, id: Text, comparison: Comparison) -> Bool {
  claim if db.labs.row(id) is none or all_differ(db, comparison) { not result }

  lab = db.labs.get(id) else return false
  for (other_id, other) in db.labs.all().to_list() {
    prove db.labs.row(other_id) == other and db.labs.row(id) == lab
    if other_id != id and are_same(other.name, lab.name, comparison) { return true }
  }

  false
}

pub spec fn all_differ(db: State, comparison: Comparison) -> Bool {
  every id: Text {
    every other_id: Text {
      if id != other_id and db.labs.row(id) is some(lab) and db.labs.row(other_id) is some(other) {
        not are_same(other.name, lab.name, comparison)
      }
    }
  }
}

pub fn are_same(name: Str, other: Str, comparison: Comparison) -> Bool {
  // A change has to refuse all that a start would, or it could save books that won't open. The
  // prover can't tell that equal keys stay equal without their invisible characters, so both
  // comparisons begin with the names as they are.
  claim if name_key(name) == name_key(other) { result }

  if name_key(name) == name_key(other) { return true }
  comparison is :ignoring_invisibles and name_key(visible(name)) == name_key(visible(other))
}

fn visible(name: Str) -> Text {
  var kept = ""
  for letter in name.chars {
    if not is_invisible(letter) { kept.push_char(letter) }
  }

  kept
}

// Unicode's list leaves out the marks for annotations and pasted objects, which a browser hides
// too.
fn is_invisible(letter: Char) -> Bool {
  unicode.is_default_ignorable(letter) or letter is '\u{fff9}'..='\u{fffc}'
}
