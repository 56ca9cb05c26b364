// The kinds of route. They're like those of server/verbs, which ignore whatever a handler doesn't
// read. These refuse it, since it may say not to do what the route does.
import error
import format
import json { Json }
import serving
import type_parts
import url
import server/db { Recorded, Tx }
import server/http { Call, Input, Reply, Router }
import server/marks
import server/repeats
import server/row_ids { Searchable }
import server/verbs { Outcome }
import ./access { Caller }
import ./turns

// In each of these, W is the handler's first parameter, and `..A` stands for those that are read
// from the request.

// The handler saves nothing, and sends one statement.
pub fn read<W: verbs.Caller<Caller>, A: record of Input + Part, R: Reply>(
  edit router: Router<Caller>,
  route: Route<http.Reads, W, A>,
  handler: exposed fn(W, ..A) -> R fails error.Error allowing marks.InRead,
) {
  from handler

  router.reads(route.planned, call => handler(let_in<W, A>(call), ..call.inputs<A>()).respond())
}

// The handler sees the database as it was at one moment, and can't write.
pub fn query<W: verbs.Caller<Caller>, A: record of Input + Part, R: Reply>(
  edit router: Router<Caller>,
  route: Route<http.Reads, W, A>,
  handler: readonly fn(W, edit Tx, ..A) -> R fails error.Error allowing serving.Reads,
) {
  from handler

  router.reads(route.planned, call => {
    caller = let_in<W, A>(call)
    db.snapshot(tx => handler(caller, edit tx, ..call.inputs<A>()).respond())
  })
}

// The handler is one transaction. A request that repeats an idempotency key gets the first reply.
pub fn change<W: verbs.Caller<Caller>, A: record of Input + Part, R: Searchable + Outcome of Recorded>(
  edit router: Router<Caller>,
  route: Route<http.Writes, W, A>,
  handler: pure fn(W, edit Tx, ..A) -> R fails error.Error allowing marks.InTx,
  key: repeats.Use = :optional,
) {
  from handler

  use = router.use_of_keys<R>(key)
  options = http.Options { time_limit: turns.time_limit }
  router.with(options, group => group.writes(route.planned, call => {
    // This is only for its refusals, which come before the idempotency key is looked at. The
    // handler gets its caller from `change_once`, which admits them again in the transaction.
    _ = let_in<W, A>(call)
    if not takes_body<A> { check_is_blank(call.sent().body()) }
    verbs.change_once<Router<Caller>, W, A, R, error.Error>(
      call,
      repeats.key_sent(call, use),
      use,
      (caller, tx) => handler(caller, edit tx, ..call.inputs<A>()),
    )
  }))
}

// ## What a route refuses

// A caller who may not use the route is told that, and not what's wrong with their request.
fn let_in<W: verbs.Caller<Caller>, A: record of Input + Part>(call: Call<W.By>) -> W {
  W.enter(call.verified(), call.request)
  caller = W.Tx.by_itself(tx => W.admit(call.verified(), call.inputs<W.Given>(), edit tx))

  (_, sent) = call.request.target().cut('?')
  for parameter in url.parse_query(sent else "") {
    if not parameters<A>.has(parameter.name) {
      fail error.with_field(error.bad_request("isn't a parameter of this route"), parameter.name)
    }
  }

  caller
}

data Blank is Json {}

fn check_is_blank(body: [u8]) {
  if body.is_empty() { return }
  _ = json.decode_strict<Blank>(body) catch _ { fail error.bad_request("this route takes no body") }
}

// One of a handler's inputs, and the query parameters that it's read from.
pub trait Part { const parameters: List<Str> = [] }

// The first of these that fits applies.
every http.Query is Part {
  parameters = format.names_of<Self, http.InQuery>()
}

every Input is Part {}

const parameters<A: record of Input + Part>: List<Str> = {
  var names = List<Str>()
  for part<F> in A { names.extend(F.parameters) }
  names
}

const takes_body<A: record of Input>: Bool = {
  var found = false
  for part<F> in A { found = found or F.source is :body }
  found
}

// ## A route's text

// A method and a path, as in "GET /objects/:id". It doesn't compile unless each `:name` is read.
pub type Route<V, W: verbs.Caller<Caller>, A> { planned: read http.Planned<V, W.By> }

pub Route<V: http.Verb, W: verbs.Caller<Caller>, A: record of Input> is FromLiteral<()> {
  fn plan(pieces: [Str], _known: [type_parts.Nothing?]) -> http.Planned<V, W.By>
      fails type_parts.Refused {
    http.plan<V, Caller, W.By>(
      pieces[0],
      W.checks,
      http.taken_by<A>,
      http.taken_by<W.Given>,
      W.role,
    )
  }

  fn fill(plan: http.Planned<V, W.By>, .._holes: ()) -> Route<V, W, A> { Route { planned: plan } }
}
