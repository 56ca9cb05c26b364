// Admins add and remove the accounts of operators and agents, and hand out their tokens.
import error
import json { Json }
import sql { Row }
import server/auth
import server/db { Page, Tx }
import server/http { Created }
import server/verbs
import ./access { Admin, Caller, Operator, Role }
import ./inputs { Name, Paging }
import ./routes
import ./turns

pub fn add_routes(edit router: http.Router<Caller>) {
  routes.read(edit router, "GET /accounts", list)
  routes.change(edit router, "POST /accounts", add)
  routes.change(edit router, "DELETE /accounts/:id", remove)

  // A token is never stored, so a retry can't be sent the same one. It gets a new one.
  routes.change(edit router, "POST /accounts/:id/token", replace_token, key: :ignored)
}

data Account is Json, Row { id: Int, name: Text, role: Role }

fn list(operator: Operator, paging: Paging) -> Page<Account> {
  db.page<Account>(access.accounts(operator), "id", paging.page())
}

data NewAccount is Json { name: Name, role: Role }
data Added is Json, Row { id: Int }

fn add(admin: Admin, edit tx: Tx, new: NewAccount) -> Created<Added> {
  turns.wait(edit tx, admin.id)
  added = tx.execute_one<Added>("""
    insert into {access.accounts_for_admin(admin)} (name, role) values ({new.name}, {new.role})
    on conflict (name) where removed_at is null do nothing returning id
    """)
    else fail error.conflict("an account has that name", code: "name_taken")
  Created(added)
}

// Its token goes with it, which also stops any of its changes that are waiting for their turn.
fn remove(admin: Admin, edit tx: Tx, id: Int) {
  turns.wait(edit tx, admin.id)
  if id == access.first_admin_id {
    fail error.conflict("the first admin can't be removed", code: "first_admin")
  }

  tx.must_change("""
    update {access.accounts_for_admin(admin)}
    set removed_at = statement_timestamp(), token_hash = null where id = {id}
    """)
}

// An admin who may give a token to the account in the path. The first admin can't be removed, so
// nobody else may come to act as it. This is a caller so that its 403 comes before any 400.
check TokenGiver { admin: Admin, account_id: Int }
  where account_id != access.first_admin_id or admin.id.account_id == access.first_admin_id

data InPath { id: Int }

TokenGiver is verbs.Caller<Caller> {
  checks = ["the first admin, for its own token"]

  fn admit(take by: Admin, given: InPath, edit _tx: verbs.NoDatabase) -> TokenGiver {
    claim succeeds
      == (given.id != access.first_admin_id or old by.id.account_id == access.first_admin_id)

    if given.id == access.first_admin_id and by.id.account_id != access.first_admin_id {
      fail error.forbidden("only the first admin can get a token for the first admin")
    }

    TokenGiver { admin: by, account_id: given.id }
  }
}

// The account's last stored token stops working.
fn replace_token(giver: TokenGiver, edit tx: Tx) -> http.Response {
  turns.wait(edit tx, giver.admin.id)
  token = auth.new_token()
  tx.must_change("""
    update {access.accounts_for_admin(giver.admin)} set token_hash = {token.hash}
    where id = {giver.account_id}
    """)
  http.json_with_token(201, "token", token)
}

fn unknown_agent() -> error.Error {
  error.new(422, "no agent has that name", code: "unknown_agent")
}

pub fn agent_named(edit tx: Tx, name: Name) -> Int {
  tx.one<Int>("select id from {access.agents()} where name = {name}") else fail unknown_agent()
}

// A removed agent's steps go on showing its name, even once another account has that.
pub fn agents_ever_named(edit tx: Tx, name: Name) -> List<Int> {
  ids = tx.all<Int>("select id from {access.agents_with_removed()} where name = {name}")
  if ids.is_empty() { fail unknown_agent() }
  ids
}
