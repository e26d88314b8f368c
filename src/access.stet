// Who is calling, and which rows they may reach. A statement takes each table from one of these
// functions, and the library adds the owner's condition, so a handler can't forget it.

import sql { Row }
import server/tables

// ## Accounts
// An analyst's name is their id.

pub type Accounts {}

Accounts is tables.OfMember {
  name = "account"
  member_column = "name"
}

data Credentials is Row { password_hash: Text }

pub fn password_hash(name: Str) -> Text? {
  found = try Accounts.whole().any_owner_lookup<Credentials>("name", name)
  found.password_hash
}

pub fn new_accounts() -> sql.WriteOnly<Accounts, sql.ToAdd> { Accounts.whole().any_owner_insert() }
