// Inputs that several routes share.
import unicode
import server/owned

pub type Name = Text where not it.is_blank() and it.char_count() <= 100

// People type references, so capitals and spaces at either end don't make a new one.
pub fn has_reference(taken: [Text], reference: Str) -> Bool {
  key = unicode.name_key(reference)
  taken.any(each => unicode.name_key(each) == key)
}

// The bags in one lot, announcement, entry or transfer.
pub const max_bags = 1_000_000
pub type Bags = Int where 1 <= it <= max_bags

// A corrected count is 0 for a lot that was entered by mistake, or a cancelled announcement.
pub type Count = Int where 0 <= it <= max_bags

// Reads a list's `after` and `limit` from the query string.
pub type Paging = owned.Wanted<200>
