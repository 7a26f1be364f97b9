// A company's move from one group to another.
import ./company { BusinessName }

// The name is as it was then, since the group may be removed once it's empty.
pub data MovedGroup { id: Text, name: BusinessName }

// `company_name` is the one that it had until the move.
pub data Move {
  company_id: Text,
  company_name: BusinessName,
  from: MovedGroup,
  to: MovedGroup,
  at: Moment,
}
