// Who is calling, and which rows they may reach. A statement takes each table from one of these
// functions, and each that can write asks for a caller whose role allows that. tokens.stet signs
// callers in.

import error
import json { Json }
import sql { Row }
import server/db { Tx }
import server/http { SignedIn, Staff }
import server/row_ids { Id }
import server/tables
import server/verbs
import ./tokens { Bearer }

// ## Callers

// The library knows a role by its number, and takes the highest to be its staff.
pub type Role = hand | clerk | owner
pub Role is Json
pub Role is Row

// Anyone who works at the yard. It's only for reading, since it doesn't hold their token.
pub type Worker = SignedIn<Bearer>

pub check Owner { pub account_id: Int, staff: Staff<Bearer> }

pub Owner is verbs.Caller<Bearer> {
  checks = ["owner", "token held"]

  fn admit(take by: Staff<Bearer>, _: (), edit tx: Tx) -> Owner {
    tokens.hold(edit tx, http.caller_of_staff(by))
    Owner { account_id: by.id.account_id, staff: by }
  }
}

// The scale clerk and a yard hand. An owner may stand in for either.
pub type Clerk = RoleOrOwner<ClerkRole>
pub type Hand = RoleOrOwner<HandRole>

pub trait NeededRole {
  const role: Role
  const refusal: error.Sentence
}

pub type ClerkRole {}

ClerkRole is NeededRole {
  role = :clerk
  refusal = "that's for the clerk or the owner"
}

pub type HandRole {}

HandRole is NeededRole {
  role = :hand
  refusal = "that's for a hand or the owner"
}

pub check RoleOrOwner<R> { pub account_id: Int, pub readonly is_owner: Bool }

pub RoleOrOwner<R: NeededRole> is verbs.Caller<Bearer> {
  checks = ["{R.role} or owner", "token held"]

  fn admit(take by: Worker, _: (), edit tx: Tx) -> RoleOrOwner<R> {
    is_owner = by.role == Int(Role.owner)
    if not is_owner and by.role != Int(R.role) { fail error.forbidden(R.refusal) }
    tokens.hold(edit tx, by)
    RoleOrOwner<R> { account_id: by.id.account_id, is_owner }
  }
}

// Taking another job's place corrects the books.
pub fn check_may_name_job(hand: Hand) {
  if not hand.is_owner {
    fail error.forbidden("only the owner can enter a job in place of another")
  }
}

// ## Tables
// A database serves one yard, so all but the accounts are shared by those who work there.

pub type Accounts {}

Accounts is tables.OfMember {
  name = "account"
  member_column = "id"
}

pub fn accounts_to_manage(owner: Owner) -> sql.Writable<Accounts, sql.Everyone> {
  Accounts.whole().for_staff(owner.staff)
}

pub data TokenOwner is Row { id: Int, role: Role }

// These two take no role, since they're how a caller is let in.
pub fn account_by_token(hash: [u8; 32]) -> TokenOwner? {
  Accounts.whole().find_by_token<TokenOwner>("token_hash", hash)
}

pub fn own_account(by: Worker) -> sql.Writable<Accounts> { Accounts.writable(by.owner()) }

pub type Grades {}
Grades is tables.Shared { name = "grade" }

pub Grades is row_ids.Table {
  Key = Int
  fn column() -> row_ids.Column { Grades.whole().ids_in("id") }
}

pub fn grades() -> sql.Rows<Grades> { Grades.rows().read_only() }
pub fn grades_to_manage(_: Owner) -> sql.Writable<Grades, sql.Everyone> { Grades.rows() }

// This takes no caller, since a weight only moves along with a record, which does.
pub fn piles_to_reweigh() -> sql.Writable<Grades, sql.Everyone> { Grades.rows() }

pub type Kinds {}
Kinds is tables.Shared { name = "kind" }

pub Kinds is row_ids.Table {
  Key = Int
  fn column() -> row_ids.Column { Kinds.whole().ids_in("id") }
}

pub fn kinds() -> sql.Rows<Kinds> { Kinds.rows().read_only() }
pub fn kinds_to_manage(_: Owner) -> sql.Writable<Kinds, sql.Everyone> { Kinds.rows() }

pub type RateRows {}
RateRows is tables.Shared { name = "rates" }

pub fn rates() -> sql.Rows<RateRows> { RateRows.rows().read_only() }
pub fn rates_to_manage(_: Owner) -> sql.Writable<RateRows, sql.Everyone> { RateRows.rows() }

pub type Heaps {}
Heaps is tables.Shared { name = "heap" }

pub Heaps is row_ids.Table {
  Key = Int
  fn column() -> row_ids.Column { Heaps.whole().ids_in("id") }
}

pub fn heaps() -> sql.Rows<Heaps> { Heaps.rows().read_only() }
pub fn heaps_to_add(_: Clerk) -> sql.Writable<Heaps, sql.Everyone> { Heaps.rows() }
pub fn heaps_to_correct(_: Owner) -> sql.Writable<Heaps, sql.Everyone> { Heaps.rows() }

// This takes no caller, since a weight only moves along with a record, which does.
pub fn heaps_to_reweigh() -> sql.Writable<Heaps, sql.Everyone> { Heaps.rows() }

pub type Purchases {}
Purchases is tables.Shared { name = "purchase" }

pub Purchases is row_ids.Table {
  Key = Int
  fn column() -> row_ids.Column { Purchases.whole().ids_in("id") }
}

pub fn purchases(_: Clerk) -> sql.Rows<Purchases> { Purchases.rows().read_only() }
pub fn purchases_to_add(_: Clerk) -> sql.Writable<Purchases, sql.Everyone> { Purchases.rows() }
pub fn purchases_to_void(_: Owner) -> sql.Writable<Purchases, sql.Everyone> { Purchases.rows() }

pub type Jobs {}
Jobs is tables.Shared { name = "job" }

pub Jobs is row_ids.Table {
  Key = Int
  fn column() -> row_ids.Column { Jobs.whole().ids_in("id") }
}

pub fn jobs() -> sql.Rows<Jobs> { Jobs.rows().read_only() }
pub fn jobs_to_add(_: Hand) -> sql.Writable<Jobs, sql.Everyone> { Jobs.rows() }
pub fn jobs_to_void(_: Owner) -> sql.Writable<Jobs, sql.Everyone> { Jobs.rows() }

pub type JobOutputs {}
JobOutputs is tables.Shared { name = "output" }

pub fn outputs() -> sql.Rows<JobOutputs> { JobOutputs.rows().read_only() }
pub fn outputs_to_add(_: Hand) -> sql.Writable<JobOutputs, sql.Everyone> { JobOutputs.rows() }

pub type Transfers {}
Transfers is tables.Shared { name = "transfer" }

pub fn transfers() -> sql.Rows<Transfers> { Transfers.rows().read_only() }
pub fn transfers_to_add(_: Hand) -> sql.Writable<Transfers, sql.Everyone> { Transfers.rows() }

pub type Sales {}

Sales is tables.Shared {
  name = "sale"
  fixed = ["grade_id", "kg"]
}

pub Sales is row_ids.Table {
  Key = Int
  fn column() -> row_ids.Column { Sales.whole().ids_in("id") }
}

pub fn sales() -> sql.Rows<Sales> { Sales.rows().read_only() }
pub fn sales_to_manage(_: Owner) -> sql.Writable<Sales, sql.Everyone> { Sales.rows() }

// This takes no caller, since a weight only moves along with a record, which does.
pub fn sales_to_fill() -> sql.Writable<Sales, sql.Everyone> { Sales.rows() }

pub type Deliveries {}
Deliveries is tables.Shared { name = "delivery" }

pub Deliveries is row_ids.Table {
  Key = Int
  fn column() -> row_ids.Column { Deliveries.whole().ids_in("id") }
}

pub fn deliveries(_: Clerk) -> sql.Rows<Deliveries> { Deliveries.rows().read_only() }
pub fn deliveries_to_add(_: Clerk) -> sql.Writable<Deliveries, sql.Everyone> { Deliveries.rows() }
pub fn deliveries_to_void(_: Owner) -> sql.Writable<Deliveries, sql.Everyone> { Deliveries.rows() }

pub type Adjustments {}
Adjustments is tables.Shared { name = "adjustment" }

pub Adjustments is row_ids.Table {
  Key = Int
  fn column() -> row_ids.Column { Adjustments.whole().ids_in("id") }
}

pub fn adjustments(_: Owner) -> sql.Rows<Adjustments> { Adjustments.rows().read_only() }

pub fn adjustments_to_add(_: Owner) -> sql.Writable<Adjustments, sql.Everyone> {
  Adjustments.rows()
}
