// The companies that a lawyer can't act for.

// `confirmed_at` is when they last said that the list is complete, which is none until they have.
pub data ConflictList { company_ids: List<Text> = [], confirmed_at: Moment? = none }
