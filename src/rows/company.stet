// The directory's rows. Every company belongs to one corporate group.
import text_search
import unicode
import server/store

pub type BusinessName = Text
  where not it.is_blank() and it.char_count() <= 120, "Enter a name of up to 120 characters."

pub data Group { name: BusinessName }
pub data Company { name: BusinessName, group_id: Text, added_at: Moment }

// What names are sorted by.
pub fn name_key(name: Str) -> Text {
  text_search.fold(unicode.trim(name)).words().list().join(" ")
}

expect name_key(" Crédito  FÁCIL ") == name_key("credito facil")

// A company that was listed twice could be in two groups, and slip past a conflict. So names count
// as the same whatever their case, accents, spacing and punctuation, and whatever in them doesn't
// show.
pub fn likeness(name: Str) -> Text {
  unicode
    .split_where(name_key(name), c => {
      c.is_space() or is_punctuation(c) or unicode.is_default_ignorable(c)
    })
    .join("")
}

// People also type a loose accent for an apostrophe, and other look-alikes for a dash or a slash.
fn is_punctuation(c: Char) -> Bool {
  category = unicode.category(c)
  category.label.starts_with("P")
    or category is :modifier_symbol
    or c is '|' | '\u{2bc}' | '\u{2044}' | '\u{2212}' | '\u{2215}'
}

// Here and below, `likeness` isn't unique, or names that were saved before it would stop a start.
pub data GroupIndexes { name: store.Index<Text>, likeness: store.Index<Text> }

pub GroupIndexes is store.Indexes<Text, Group> {
  fn add_keys(edit self, _id: Text, group: Group) {
    @name.add_unique(name_key(group.name))
    @likeness.add(likeness(group.name))
  }
}

pub data CompanyIndexes {
  name: store.Index<Text>,
  likeness: store.Index<Text>,
  group: store.Index<Text>,
}

pub CompanyIndexes is store.Indexes<Text, Company> {
  fn add_keys(edit self, _id: Text, company: Company) {
    @name.add_unique(name_key(company.name))
    @likeness.add(likeness(company.name))
    @group.add(company.group_id)
  }
}
