// What callers may send, and its limits.
import server/owned

// The sizes are the largest that Kubernetes allows. An object that belongs to the whole cluster has
// an empty namespace.
pub type Name = Text where 1 <= it.size <= 253 and has_no_controls(it)
pub type Namespace = Text where it.size <= 63 and has_no_controls(it)
pub type Kind = Name

fn has_no_controls(text: Str) -> Bool { text.bytes.all(byte => byte >= ' ') }

// Why a step failed, or is being handed over. Postgres can't store a NUL.
pub type Reason = Text where 1 <= it.size <= 1_000 and not it.bytes.has(0)

pub type RestSeconds = Int where 1 <= it <= 86_400

pub const max_steps_per_object = 100

// How many objects, links and steps there may be in all, at and below the root of a cascade. The
// doomed objects that would wait for a cascade have the same limit between them.
pub const max_cascade_size = 50_000

// A list's `after` and `limit`, from the query string.
pub type Paging = owned.Wanted<500>
