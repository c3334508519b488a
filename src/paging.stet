import server/owned

// The `?limit=` and `?after=` that every list takes.
pub type Paging = owned.Wanted<1000>
