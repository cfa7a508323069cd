// Stations and their platforms.

const slug_letters = ascii_set("abcdefghijklmnopqrstuvwxyz0123456789-")
const platform_letters = ascii_set("ABCDEFGHIJKLMNOPQRSTUVWXYZ0123456789")

// The name of a station or a display in a URL. It's in lower case, so that it has one spelling.
pub type Slug = Text
  where 1 <= it.size <= 64 and it.bytes.all(b => slug_letters.has(b)),
    "must be 1 to 64 lower-case letters, digits or hyphens"

// A platform's number as passengers read it, such as 3 or 12A.
pub type Platform = Text
  where 1 <= it.size <= 4 and it.bytes.all(b => platform_letters.has(b)),
    "must be 1 to 4 digits or capital letters"

pub type Platforms = List<Platform>
  where it.size <= 100 and Set.of(it).size == it.size,
    "must be at most 100 platforms, each listed once"

pub data Station { platforms: Platforms }
