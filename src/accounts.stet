// Staff add accounts, and hand out their tokens.
import error
import json { Json }
import smtp
import sql { Row }
import server/auth
import server/db { Page, Tx }
import server/http { Created, Staff }
import server/row
import server/verbs { Verbs }
import ./access { Role }
import ./api { Added, Name, Paging }
import ./notices

pub fn add_routes(edit router: http.Router<Text>) {
  router.read("GET /accounts", list_accounts)
  router.change("POST /accounts", add_account)
  router.change("PUT /accounts/:id/email", change_email)

  // A token is never stored, so a retry can't be sent the same one. It gets a new one.
  router.change("POST /accounts/:id/token", replace_token, key: :ignored)
}

data Account is Json, Row { id: Int, name: Text, role: Role, email: Text? }

fn list_accounts(staff: Staff<Text>, paging: Paging) -> Page<Account> {
  db.page<Account>(access.accounts_for_staff(staff), "id", paging.page())
}

type Email = Text where smtp.Address.parse(it) is not none, "isn't an email address"

data NewAccount is Json { name: Name, role: Role, email: Email? }

fn add_account(staff: Staff<Text>, edit tx: Tx, new: NewAccount) -> Created<Added> {
  error.check(new.role != :hauler or new.email is not none, "a hauler needs an email address")
  Created(row.required(tx.execute_one<Added>("""
    insert into {access.accounts_for_staff(staff)} (name, role, email)
    values ({new.name}, {new.role}, {new.email}) returning *
    """)))
}

data NewEmail is Json { email: Email }

fn change_email(staff: Staff<Text>, edit tx: Tx, id: Int, new: NewEmail) {
  accounts = access.accounts_for_staff(staff)
  before =
    error.found(tx.one<Account>("select * from {accounts} where id = {id} for no key update"))
  tx.must_change("update {accounts} set email = {new.email} where id = {id}")
  notices.resend_for_address(edit tx, id, is_new_address: before.email != some(new.email))
}

// The account's last token stops working. `must_change` fails with 404 if no row matches.
fn replace_token(staff: Staff<Text>, edit tx: Tx, id: Int) -> http.Response {
  if id == access.admin_id {
    fail error.conflict("to replace this account's token, change ADMIN_TOKEN", code: "admin_token")
  }

  token = auth.new_token()
  tx.must_change(
    "update {access.accounts_for_staff(staff)} set token_hash = {token.hash} where id = {id}"
  )
  http.json_with_token(201, "token", token)
}
