// The limits on a hearing's files, which the page tells people and the server keeps to.
pub const max_bytes = 10_000_000
pub const max_at_once = 5
pub const max_papers = 20
pub const max_minutes = 10
