// How the directory compares the names of companies and groups.
import text_search
import unicode

// What names are sorted by.
pub fn name_key(name: Str) -> Text {
  text_search.fold(unicode.trim(name)).words().list().join(" ")
}

expect name_key(" Crédito  FÁCIL ") == name_key("credito facil")

// A company that was listed twice could be in two groups, and slip past a conflict. So names count
// as the same whatever their case, accents, spacing and punctuation, and whatever in them doesn't
// show.
pub fn likeness(name: Str) -> Text {
  unicode
    .split_where(name_key(name), c => {
      c.is_space() or is_punctuation(c) or unicode.is_default_ignorable(c)
    })
    .join("")
}

// People also type a loose accent for an apostrophe, and other look-alikes for a dash or a slash.
fn is_punctuation(c: Char) -> Bool {
  category = unicode.category(c)
  category.label.starts_with("P")
    or category is :modifier_symbol
    or c is '|' | '\u{2bc}' | '\u{2044}' | '\u{2212}' | '\u{2215}'
}
