// Staff add an account for each supplier and customer, and hand out their tokens. The admin does so
// for staff too.
import error
import json { Json }
import sql { Row }
import server/auth
import server/db { Page, Tx }
import server/http { Created, SignedIn, Staff }
import server/row
import server/row_ids { Id }
import server/verbs { Verbs }
import ./access { Accounts, Role }
import ./fields { Name, Paging, Remark }

pub fn add_routes(edit router: http.Router<Text>) {
  router.read("GET /me", show_own_account)
  router.read("GET /accounts", list_accounts)
  router.change("POST /accounts", add_account)

  // A token is never stored, so a retry can't be sent the same one. It gets a new one.
  router.change("POST /accounts/:id/token", replace_token, key: :ignored)
}

data Account is Json, Row { id: Id<Accounts>, name: Text, role: Role, contact: Text }

fn show_own_account(user: SignedIn<Text>) -> Account {
  error.found(db.one<Account>("select * from {access.own_account(user)}"))
}

fn list_accounts(staff: Staff<Text>, paging: Paging) -> Page<Account> {
  db.page<Account>(access.accounts_for_staff(staff), "id", paging.page())
}

data NewAccount is Json { name: Name, role: Role, contact: Remark = "" }

fn add_account(staff: Staff<Text>, edit tx: Tx, new: NewAccount) -> Created<Account> {
  access.check_may_give_out(staff, new.role)
  Created(row.required(tx.execute_one<Account>("""
    insert into {access.accounts_to_give_out(staff, new.role)} (name, role, contact)
    values ({new.name}, {new.role}, {new.contact}) returning *
    """)))
}

// The account's last token stops working.
fn replace_token(staff: Staff<Text>, edit tx: Tx, id: Int) -> http.Response {
  if id == access.admin_id {
    fail error.conflict("to change the admin's token, change ADMIN_TOKEN", code: "admin")
  }

  account = error.found(tx.find<Account>(access.accounts_for_staff(staff), id))
  access.check_may_give_out(staff, account.role)
  accounts = access.accounts_to_give_out(staff, account.role)
  token = auth.new_token()
  tx.must_change("update {accounts} set token_hash = {token.hash} where id = {id}")
  http.json_with_token(201, "token", token)
}
