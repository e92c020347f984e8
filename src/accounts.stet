// Payroll adds and renames accounts, and hands out their tokens.
import error
import json { Json }
import sql { Row }
import server/auth
import server/db { Page, Tx }
import server/http { Created }
import server/row
import server/row_ids { Id }
import server/verbs { Verbs }
import ./access { Accounts, Payroll, Role, User }
import ./naming { Name, NewName }
import ./queries { Only, Paging }

pub fn add_routes(edit router: access.Router) {
  router.read("GET /accounts", list_accounts)
  router.change("POST /accounts", add_account)
  router.change("PATCH /accounts/:id", rename_account)

  // A token is never stored, so a retry can't be sent the same one. It gets a new one.
  router.change("POST /accounts/:id/token", replace_token, key: :ignored)
  router.change("DELETE /accounts/:id/token", revoke_token)
}

pub data Account is Json, Row { id: Id<Accounts>, name: Text, role: Role }

fn list_accounts(user: User, _: Only<Paging>, paging: Paging) -> Page<Account> {
  db.page<Account>(access.visible_accounts(user), "id", paging.page())
}

pub data Names { by_id: Map<Int, Text> }

pub fn names_of(user: User, edit tx: Tx, ids: [Int]) -> Names {
  found = tx.all<Account>("select * from {access.visible_accounts(user)} where id = any({ids})")
  Names { by_id: Map.of(found, account => (account.id.value, copy account.name)) }
}

pub fn Names.of(self, id: Int) -> Str {
  @by_id.get(id) else panic("a report only names those whom its reader can see")
}

// Fails with 404 if there's no such account.
pub fn must_exist(payroll: Payroll, edit tx: Tx, id: Int) {
  _ = error.found(tx.find<Account>(access.accounts_for_payroll(payroll), id))
}

data NewAccount is Json { name: Name, role: Role }
data Added is Json, Row { id: Int }

fn add_account(payroll: Payroll, edit tx: Tx, new: NewAccount) -> Created<Added> {
  Created(row.required(tx.execute_one<Added>("""
    insert into {access.accounts_for_payroll(payroll)} (name, role) values ({new.name}, {new.role})
    returning *
    """)))
}

fn rename_account(payroll: Payroll, edit tx: Tx, id: Int, new: NewName) -> Account {
  error.found(tx.execute_one<Account>("""
    update {access.accounts_for_payroll(payroll)} set name = {new.trimmed()} where id = {id}
    returning *
    """))
}

// The account's last token stops working. `must_change` fails with 404 if no row matches.
fn replace_token(payroll: Payroll, edit tx: Tx, id: Int) -> http.Response {
  token = auth.new_token()
  tx.must_change(
    "update {access.accounts_for_payroll(payroll)} set token_hash = {token.hash} where id = {id}"
  )
  http.json_with_token(201, "token", token)
}

// For someone who has left. Their shifts and pay stay in the reports.
fn revoke_token(payroll: Payroll, edit tx: Tx, id: Int) {
  tx.must_change(
    "update {access.accounts_for_payroll(payroll)} set token_hash = null where id = {id}"
  )
}
