// What callers may send, and its limits.
import server/owned

// 253 is the longest name that Kubernetes gives an object.
pub type Name = Text where 1 <= it.char_count() <= 253

// It's empty for an object that belongs to the whole cluster.
pub type Namespace = Text where it.char_count() <= 63

pub type Kind = Text where 1 <= it.char_count() <= 253

pub const max_steps_per_object = 100

// How many objects, links and steps there may be in all, at and below the root of a cascade.
pub const max_cascade_size = 50_000

// A list's `after` and `limit`, from the query string.
pub type Paging = owned.Wanted<500>
