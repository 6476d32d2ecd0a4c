// Every list comes in pages, which a request picks with `?limit=` and `?after=`.
import server/owned

pub type Paging = owned.Wanted<100>
