// The directory's rows. Every company belongs to one corporate group.
import server/store
import ../../share/names { likeness, name_key }

pub type BusinessName = Text
  where not it.is_blank() and it.char_count() <= 120, "Enter a name of up to 120 characters."

pub data Group { name: BusinessName }
pub data Company { name: BusinessName, group_id: Text, added_at: Moment }

// Here and below, `likeness` isn't unique, or names that were saved before it would stop a start.
pub data GroupIndexes { name: store.Index<Text>, likeness: store.Index<Text> }

pub GroupIndexes is store.Indexes<Text, Group> {
  fn add_keys(edit self, _id: Text, group: Group) {
    @name.add_unique(name_key(group.name))
    @likeness.add(likeness(group.name))
  }
}

pub data CompanyIndexes {
  name: store.Index<Text>,
  likeness: store.Index<Text>,
  group: store.Index<Text>,
}

pub CompanyIndexes is store.Indexes<Text, Company> {
  fn add_keys(edit self, _id: Text, company: Company) {
    @name.add_unique(name_key(company.name))
    @likeness.add(likeness(company.name))
    @group.add(company.group_id)
  }
}
