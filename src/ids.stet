// The utility chooses its own ids, such as asset numbers and meters' serial numbers.

const id_chars = ascii_set_where(c => c is 'a'..='z' | 'A'..='Z' | '0'..='9' | '-' | '_')

// An id can go in a URL as it is.
pub type Id<T> = distinct Text
  where 1 <= Str(it).size <= 64 and Str(it).bytes.all(byte => id_chars.has(byte)),
    "must be 1 to 64 letters, digits, hyphens or underscores"

pub data OfZone {}
pub data OfSection {}
pub data OfMeter {}

pub type ZoneId = Id<OfZone>
pub type SectionId = Id<OfSection>
pub type MeterId = Id<OfMeter>

pub type Name = Text where 1 <= it.size <= 200
