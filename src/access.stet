// Who is calling, and which tables they may write. A statement takes each table from one of these
// functions, so a handler can't write to one without the role that it needs.

import error
import json { Json }
import keys
import sql { Row }
import server/auth
import server/db { Tx }
import server/http { SignedIn, Staff }
import server/row_ids { Id }
import server/tables
import server/verbs

// ## Callers
// Everyone who is signed in may read all but the accounts. A handler that writes takes the caller
// whose job that is.

// The library knows a role by its number, and takes the highest for its `Staff`.
pub type Role = operator | sales | planner | admin
pub Role is Json
pub Role is Row

// The first migration adds this account, which is an admin.
const admin_id = 1

// Who signed in, and with which stored token. There's none if they used the admin's setting.
pub type Login { account_id: Int, token_hash: [u8; 32]? }

fn Login.account(self) -> Text { "{@account_id}" }

data TokenOwner is Row { id: Int, role: Role }

// The admin's token is a setting. Every other is stored, as its hash.
pub fn sign_in(request: http.SignInRequest, admin_token: keys.Key) -> auth.SignIn<Login> {
  proof = auth.verify_key("ADMIN_TOKEN", request.bearer(), admin_token) catch e {
    return auth.key_unavailable(e)
  }

  if proof is not none {
    login = Login { account_id: admin_id, token_hash: none }
    return auth.by_proof_lookup_with_id(proof, _ => :found(login, Int(Role.admin)), Login.account)
  }

  auth.by_hash_with_id(request.bearer(), hash => {
    owner = Accounts.whole().find_by_token<TokenOwner>("token_hash", hash) else return :unknown
    :found(Login { account_id: owner.id, token_hash: hash }, Int(owner.role))
  }, Login.account)
}

// A request signs in before its body has arrived, and its token may be taken back in between. So a
// write looks at the token again, in its own transaction.
fn admit_writer(edit tx: Tx, caller: SignedIn<Login>, role: Role) {
  demand_role(caller, role)
  hash = caller.id.token_hash else return
  own_account = Accounts.readable(caller.owner())
  if tx.one<Int>("select id from {own_account} where token_hash = {hash}") is none {
    fail error.new(401, code: "token_revoked")
  }
}

// An admin may do any job.
fn demand_role(caller: SignedIn<Login>, role: Role) {
  claim succeeds == (caller.role == Int(role) or caller.role == Int(Role.admin))

  if caller.role != Int(role) and caller.role != Int(Role.admin) { fail error.forbidden() }
}

pub check Operator {}

pub Operator is verbs.Caller<Login> {
  checks = ["operator"]
  fn admit(take by: SignedIn<Login>, _given: (), edit tx: Tx) -> Operator {
    admit_writer(edit tx, by, :operator)
    Operator {}
  }
}

pub check Salesperson {}

pub Salesperson is verbs.Caller<Login> {
  checks = ["sales"]
  fn admit(take by: SignedIn<Login>, _given: (), edit tx: Tx) -> Salesperson {
    admit_writer(edit tx, by, :sales)
    Salesperson {}
  }
}

pub check Planner {}

pub Planner is verbs.Caller<Login> {
  checks = ["planner"]
  fn admit(take by: SignedIn<Login>, _given: (), edit tx: Tx) -> Planner {
    admit_writer(edit tx, by, :planner)
    Planner {}
  }
}

pub check Admin { staff: Staff<Login> }

pub Admin is verbs.Caller<Login> {
  checks = ["admin"]
  fn admit(take by: Staff<Login>, _given: (), edit tx: Tx) -> Admin {
    admit_writer(edit tx, http.caller_of_staff(by), :admin)
    Admin { staff: by }
  }
}

// ## Tables
// The service is for one distributor, so apart from accounts, the rows have no owner.

pub type Accounts {}

Accounts is tables.OfMember {
  name = "account"
  member_column = "id"
}

pub fn Admin.accounts(self) -> sql.Writable<Accounts, sql.Everyone> {
  Accounts.whole().for_staff(@staff)
}

pub type Rooms {}
Rooms is tables.Shared { name = "room" }

// This allows an `Id<Rooms>`. A change that replies with a row's text needs one, so that the reply
// isn't repeated after the row has been deleted.
pub Rooms is row_ids.Table {
  Key = Int
  fn column() -> row_ids.Column { Rooms.whole().ids_in("id") }
}

pub fn rooms() -> sql.Rows<Rooms> { Rooms.rows().read_only() }
pub fn Planner.rooms(self) -> sql.Writable<Rooms, sql.Everyone> { Rooms.rows() }

pub type Lots {}
Lots is tables.Shared { name = "lot" }

pub Lots is row_ids.Table {
  Key = Int
  fn column() -> row_ids.Column { Lots.whole().ids_in("id") }
}

pub fn lots() -> sql.Rows<Lots> { Lots.rows().read_only() }
pub fn Operator.lots(self) -> sql.Writable<Lots, sql.Everyone> { Lots.rows() }

pub type Runs {}
Runs is tables.Shared { name = "run" }

pub fn runs() -> sql.Rows<Runs> { Runs.rows().read_only() }
pub fn Operator.runs(self) -> sql.Writable<Runs, sql.Everyone> { Runs.rows() }

pub type PaceChanges {}
PaceChanges is tables.Shared { name = "pace_change" }

pub fn pace_changes() -> sql.Rows<PaceChanges> { PaceChanges.rows().read_only() }
pub fn Operator.pace_changes(self) -> sql.Writable<PaceChanges, sql.Everyone> { PaceChanges.rows() }

pub type Batches {}
Batches is tables.Shared { name = "batch" }

pub fn batches() -> sql.Rows<Batches> { Batches.rows().read_only() }
pub fn Operator.batches(self) -> sql.Writable<Batches, sql.Everyone> { Batches.rows() }

pub type Checks {}
Checks is tables.Shared { name = "color_check" }

pub fn checks() -> sql.Rows<Checks> { Checks.rows().read_only() }
pub fn Operator.checks(self) -> sql.Writable<Checks, sql.Everyone> { Checks.rows() }

pub type Orders {}
Orders is tables.Shared { name = "sales_order" }

pub fn orders() -> sql.Rows<Orders> { Orders.rows().read_only() }
pub fn Salesperson.orders(self) -> sql.Writable<Orders, sql.Everyone> { Orders.rows() }

// An operator closes an order by delivering it.
pub fn Operator.orders(self) -> sql.Writable<Orders, sql.Everyone> { Orders.rows() }

pub type Deliveries {}
Deliveries is tables.Shared { name = "delivery" }

pub fn deliveries() -> sql.Rows<Deliveries> { Deliveries.rows().read_only() }
pub fn Operator.deliveries(self) -> sql.Writable<Deliveries, sql.Everyone> { Deliveries.rows() }
