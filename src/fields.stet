// Inputs that several routes share.
import server/owned

pub type Name = Text where not it.is_blank() and it.char_count() <= 100

// The bags in one lot, entry or transfer.
pub const max_bags = 1_000_000
pub type Bags = Int where 1 <= it <= max_bags

// Reads a list's `after` and `limit` from the query string.
pub type Paging = owned.Wanted<200>
