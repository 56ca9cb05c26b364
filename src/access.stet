// Who is calling, and which rows they may reach. A statement takes each table from here.

import error
import json { Json }
import keys
import sql { Row }
import server/auth
import server/db { Tx }
import server/http { SignedIn, Staff }
import server/row_ids
import server/tables
import server/verbs

// ## Callers

// In order of rank, since the library knows a role by its number.
pub type Role = agent | operator | admin
pub Role is Json
pub Role is Row

// An account, and the stored token that it signed in with. The token in ADMIN_TOKEN isn't stored.
pub type Caller { pub readonly account_id: Int, token_hash: [u8; 32]? }

// An operator or an admin.
pub type Operator = verbs.HasRole<Caller, 1>
expect Int(Role.operator) == 1

pub type Admin = Staff<Caller>

// A migration adds this account.
pub const first_admin_id = 1

data TokenOwner is Row { id: Int, role: Role }

// ADMIN_TOKEN signs in the first admin. Every other token is stored, as its hash.
pub fn sign_in(request: http.SignInRequest, admin_token: keys.Key) -> auth.SignIn<Caller> {
  proof = auth.verify_key("ADMIN_TOKEN", request.bearer(), admin_token) catch e {
    return auth.key_unavailable(e)
  }

  if proof is not none {
    admin = Caller { account_id: first_admin_id, token_hash: none }
    return auth.by_proof_lookup_with_id(proof, _ => :found(admin, Int(Role.admin)), id_of)
  }

  auth.by_hash_with_id(request.bearer(), hash => {
    owner = Accounts.whole().find_by_token<TokenOwner>("token_hash", hash) else return :unknown
    :found(Caller { account_id: owner.id, token_hash: hash }, Int(owner.role))
  }, id_of)
}

fn id_of(caller: Caller) -> Text { "{caller.account_id}" }

// Fails if the caller's token has been replaced since they signed in, or their account removed.
pub fn check_token(edit tx: Tx, caller: Caller) {
  hash = caller.token_hash else return
  if tx.one<Int>("select id from {Accounts.rows()} where token_hash = {hash}") is none {
    fail error.new(401, "that token has been replaced or removed")
  }
}

// ## Accounts

pub type Accounts {}
Accounts is tables.Shared { name = "account" }

pub fn accounts(operator: Operator) -> sql.Rows<Accounts> {
  accounts_with_removed(operator).where("removed_at is null")
}

pub fn agents() -> sql.Rows<Accounts> { agents_with_removed().where("removed_at is null") }

pub fn accounts_for_admin(_: Admin) -> sql.Writable<Accounts, sql.Everyone> {
  Accounts.rows().where("removed_at is null")
}

// A step or a history may refer to an account that's been removed. Names aren't unique among these.
pub fn accounts_with_removed(_: Operator) -> sql.Rows<Accounts> { Accounts.rows().read_only() }

pub fn agents_with_removed() -> sql.Rows<Accounts> {
  Accounts.rows().where("role = 'agent'").read_only()
}

// ## The inventory
// It describes one cluster, and all of its operators share it.

pub type Objects {}
Objects is tables.Shared { name = "object" }

pub Objects is row_ids.Table {
  Key = Int
  fn column() -> row_ids.Column { Objects.whole().ids_in("id") }
}

// Those that are live or doomed.
pub fn objects() -> sql.Writable<Objects, sql.Everyone> {
  Objects.rows().where("state <> 'removed'")
}

pub fn objects_with_removed() -> sql.Rows<Objects> { Objects.rows().read_only() }

// Each says that one object owns another.
pub type Links {}
Links is tables.Shared { name = "link" }

pub fn links() -> sql.Writable<Links, sql.Everyone> { Links.rows() }

// These look each link's object up by its id. With a join, Postgres may scan all of the doomed
// objects for each link, since its statistics don't know of those that were only just doomed.
pub fn links_to_doomed_dependents() -> sql.Rows<Links> {
  links().read_only().where("""
    (select below.state from {Objects.rows()} below where below.id = link.dependent_id) = 'doomed'
    """)
}

pub fn links_to_doomed_owners() -> sql.Rows<Links> {
  links().read_only().where("""
    (select above.state from {Objects.rows()} above where above.id = link.owner_id) = 'doomed'
    """)
}

pub fn links_to_live_owners() -> sql.Rows<Links> {
  links().read_only().where("""
    (select above.state from {Objects.rows()} above where above.id = link.owner_id) = 'live'
    """)
}

// Each is a piece of cleanup that an agent has to confirm before its object is removed.
pub type Steps {}
Steps is tables.Shared { name = "step" }

pub Steps is row_ids.Table {
  Key = Int
  fn column() -> row_ids.Column { Steps.whole().ids_in("id") }
}

pub fn steps() -> sql.Writable<Steps, sql.Everyone> { Steps.rows() }

// Only an agent has any, so nobody can confirm a step in an agent's place.
pub fn own_steps(agent: SignedIn<Caller>) -> sql.Writable<Steps, sql.Everyone> {
  Steps.rows().where("step.agent_id = {agent.id.account_id}")
}

// Each is a failure, a retry or a handover of a step. Adding one also makes that change.
pub type StepEvents {}
StepEvents is tables.Shared { name = "step_event" }

pub fn step_events() -> sql.Writable<StepEvents, sql.Everyone> { StepEvents.rows() }

pub type Deletions {}
Deletions is tables.Shared { name = "deletion" }

pub fn deletions() -> sql.Writable<Deletions, sql.Everyone> { Deletions.rows() }
