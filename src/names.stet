// Travelers are told apart by their names alone, so what counts is how a name is drawn.
import calls
import unicode
import server/account

// Names have the same key if they differ only in case, in spacing or in what isn't drawn.
pub fn key(name: Str) -> Text {
  var drawn = ""
  for c in name.chars {
    if c.is_space() or account.is_visible_name("{c}") { drawn.push_char(c) }
  }

  unicode.name_key(unicode.words(drawn).join(" "))
}

// This isn't part of PersonName's type, since names that are already saved have to load.
pub fn check_legible(name: Str) {
  if key(name).is_empty() or sets_direction(name) {
    fail calls.invalid("That name has hidden characters in it. Type it afresh.", field: "name")
  }
}

// These can make "oB" read as "Bo", and reorder the words that follow the name.
fn sets_direction(name: Str) -> Bool {
  for c in name.chars {
    if c is '\u{202a}'..='\u{202e}' | '\u{2066}'..='\u{2069}' { return true }
  }

  false
}
