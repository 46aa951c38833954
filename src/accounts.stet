// The admin adds accounts, and hands out their tokens.
import json { Json }
import server/auth
import server/db { Page, Tx }
import server/http { Created, Staff }
import server/owned
import server/row
import server/verbs { Verbs }
import ./access { Account, Identity, Role }
import ./bodies { NoBody }
import ./texts { Name }

pub fn add_routes(edit router: http.Router<Identity>) {
  router.read("GET /accounts", list_accounts)
  router.change("POST /accounts", add_account)

  // A token is never stored, so a retry can't be sent the same one. It gets a new one.
  router.change("POST /accounts/:id/token", replace_token, key: :ignored)
}

fn list_accounts(admin: Staff<Identity>, paging: owned.Wanted<100>) -> Page<Account> {
  db.page<Account>(access.accounts_for_admin(admin), "name, id", paging.page())
}

type PersonRole = Role where it != :admin, "must be owner, contractor or designer"
data NewAccount is Json { name: Name, role: PersonRole }

fn add_account(admin: Staff<Identity>, edit tx: Tx, new: NewAccount) -> Created<Account> {
  Created(row.required(tx.execute_one<Account>("""
    insert into {access.accounts_for_admin(admin)} (name, role) values ({new.name}, {new.role})
    returning *
    """)))
}

// The account's last token stops working.
fn replace_token(admin: Staff<Identity>, edit tx: Tx, id: Str, _: NoBody) -> http.Response {
  token = auth.new_token()
  tx.must_change(
    "update {access.accounts_for_admin(admin)} set token_hash = {token.hash} where id = {id}"
  )
  http.json_with_token(201, "token", token)
}
