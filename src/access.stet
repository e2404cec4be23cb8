// Who is calling, and which rows they may reach. A statement takes each table from one of these
// functions, and each that can write asks for a caller whose role allows that.

import error
import json { Json }
import keys
import sql { Row }
import server/auth
import server/http { SignedIn, Staff }
import server/row_ids { Id }
import server/tables
import server/verbs

// ## Callers

// The library knows a role by its number, and takes the highest to be its staff.
pub type Role = hand | clerk | owner
pub Role is Json
pub Role is Row

pub type Worker = SignedIn<Text>  // Anyone who works at the yard.
pub type Owner = Staff<Text>

// The scale clerk, or an owner who is standing in.
pub check Clerk { pub account_id: Int }

pub Clerk is verbs.Caller<Text> {
  checks = ["clerk or owner"]

  fn admit(take by: Worker, _: (), edit _tx: verbs.NoDatabase) -> Clerk {
    if by.role == Int(Role.hand) { fail error.forbidden("that's for the clerk or the owner") }
    Clerk { account_id: account_id(by.id) }
  }
}

// A yard hand, or an owner who is standing in.
pub check Hand { pub account_id: Int }

pub Hand is verbs.Caller<Text> {
  checks = ["hand or owner"]

  fn admit(take by: Worker, _: (), edit _tx: verbs.NoDatabase) -> Hand {
    if by.role == Int(Role.clerk) { fail error.forbidden("that's for a hand or the owner") }
    Hand { account_id: account_id(by.id) }
  }
}

pub fn account_id(caller_id: Str) -> Int { caller_id.to_int() else panic("sign_in gives a number") }

// The first migration adds this account, which is an owner's.
pub const admin_id = 1

data TokenOwner is Row { id: Int, role: Role }

// The admin's token is a setting. Every other is stored, as its hash.
pub fn sign_in(request: http.SignInRequest, admin_token: keys.Key) -> auth.SignIn<Text> {
  proof = auth.verify_key("ADMIN_TOKEN", request.bearer(), admin_token) catch e {
    return auth.key_unavailable(e)
  }

  if proof is not none {
    return auth.by_proof_lookup(proof, _ => :found("{admin_id}", Int(Role.owner)))
  }

  auth.by_hash(request.bearer(), hash => {
    owner = Accounts.whole().find_by_token<TokenOwner>("token_hash", hash) else return :unknown
    :found("{owner.id}", Int(owner.role))
  })
}

// ## Tables
// A database serves one yard, so all but the accounts are shared by those who work there.

pub type Accounts {}

Accounts is tables.OfMember {
  name = "account"
  member_column = "id"
}

pub fn accounts_to_manage(owner: Owner) -> sql.Writable<Accounts, sql.Everyone> {
  Accounts.whole().for_staff(owner)
}

pub type Grades {}

Grades is tables.Shared {
  name = "grade"
  fixed = ["metal"]
}

pub Grades is row_ids.Table {
  Key = Int
  fn column() -> row_ids.Column { Grades.whole().ids_in("id") }
}

pub fn grades() -> sql.Rows<Grades> { Grades.rows().read_only() }
pub fn grades_to_manage(_: Owner) -> sql.Writable<Grades, sql.Everyone> { Grades.rows() }

// This takes no caller, since a weight only moves along with a record, which does.
pub fn piles_to_reweigh() -> sql.Writable<Grades, sql.Everyone> { Grades.rows() }

pub type Kinds {}
Kinds is tables.Shared { name = "kind" }

pub Kinds is row_ids.Table {
  Key = Int
  fn column() -> row_ids.Column { Kinds.whole().ids_in("id") }
}

pub fn kinds() -> sql.Rows<Kinds> { Kinds.rows().read_only() }
pub fn kinds_to_manage(_: Owner) -> sql.Writable<Kinds, sql.Everyone> { Kinds.rows() }

pub type RateRows {}
RateRows is tables.Shared { name = "rates" }

pub fn rates() -> sql.Rows<RateRows> { RateRows.rows().read_only() }
pub fn rates_to_manage(_: Owner) -> sql.Writable<RateRows, sql.Everyone> { RateRows.rows() }

pub type Heaps {}
Heaps is tables.Shared { name = "heap" }

pub Heaps is row_ids.Table {
  Key = Int
  fn column() -> row_ids.Column { Heaps.whole().ids_in("id") }
}

pub fn heaps() -> sql.Rows<Heaps> { Heaps.rows().read_only() }
pub fn heaps_to_add(_: Clerk) -> sql.Writable<Heaps, sql.Everyone> { Heaps.rows() }
pub fn heaps_to_correct(_: Owner) -> sql.Writable<Heaps, sql.Everyone> { Heaps.rows() }

// This takes no caller, since a weight only moves along with a record, which does.
pub fn heaps_to_reweigh() -> sql.Writable<Heaps, sql.Everyone> { Heaps.rows() }

pub type Purchases {}
Purchases is tables.Shared { name = "purchase" }

pub Purchases is row_ids.Table {
  Key = Int
  fn column() -> row_ids.Column { Purchases.whole().ids_in("id") }
}

pub fn purchases(_: Clerk) -> sql.Rows<Purchases> { Purchases.rows().read_only() }
pub fn purchases_to_add(_: Clerk) -> sql.Writable<Purchases, sql.Everyone> { Purchases.rows() }
pub fn purchases_to_void(_: Owner) -> sql.Writable<Purchases, sql.Everyone> { Purchases.rows() }

pub type Jobs {}
Jobs is tables.Shared { name = "job" }

pub Jobs is row_ids.Table {
  Key = Int
  fn column() -> row_ids.Column { Jobs.whole().ids_in("id") }
}

pub fn jobs() -> sql.Rows<Jobs> { Jobs.rows().read_only() }
pub fn jobs_to_add(_: Hand) -> sql.Writable<Jobs, sql.Everyone> { Jobs.rows() }
pub fn jobs_to_void(_: Owner) -> sql.Writable<Jobs, sql.Everyone> { Jobs.rows() }

pub type JobOutputs {}
JobOutputs is tables.Shared { name = "output" }

pub fn outputs() -> sql.Rows<JobOutputs> { JobOutputs.rows().read_only() }
pub fn outputs_to_add(_: Hand) -> sql.Writable<JobOutputs, sql.Everyone> { JobOutputs.rows() }

pub type Transfers {}
Transfers is tables.Shared { name = "transfer" }

pub fn transfers() -> sql.Rows<Transfers> { Transfers.rows().read_only() }
pub fn transfers_to_add(_: Hand) -> sql.Writable<Transfers, sql.Everyone> { Transfers.rows() }

pub type Sales {}

Sales is tables.Shared {
  name = "sale"
  fixed = ["grade_id", "kg"]
}

pub Sales is row_ids.Table {
  Key = Int
  fn column() -> row_ids.Column { Sales.whole().ids_in("id") }
}

pub fn sales() -> sql.Rows<Sales> { Sales.rows().read_only() }
pub fn sales_to_manage(_: Owner) -> sql.Writable<Sales, sql.Everyone> { Sales.rows() }

// This takes no caller, since a weight only moves along with a record, which does.
pub fn sales_to_fill() -> sql.Writable<Sales, sql.Everyone> { Sales.rows() }

pub type Deliveries {}
Deliveries is tables.Shared { name = "delivery" }

pub Deliveries is row_ids.Table {
  Key = Int
  fn column() -> row_ids.Column { Deliveries.whole().ids_in("id") }
}

pub fn deliveries(_: Clerk) -> sql.Rows<Deliveries> { Deliveries.rows().read_only() }
pub fn deliveries_to_add(_: Clerk) -> sql.Writable<Deliveries, sql.Everyone> { Deliveries.rows() }
pub fn deliveries_to_void(_: Owner) -> sql.Writable<Deliveries, sql.Everyone> { Deliveries.rows() }

pub type Adjustments {}
Adjustments is tables.Shared { name = "adjustment" }

pub Adjustments is row_ids.Table {
  Key = Int
  fn column() -> row_ids.Column { Adjustments.whole().ids_in("id") }
}

pub fn adjustments(_: Owner) -> sql.Writable<Adjustments, sql.Everyone> { Adjustments.rows() }
