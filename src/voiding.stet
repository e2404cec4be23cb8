// The owner voids a record that was a mistake. Its weights go back, and it stays in the lists.
import error
import sql
import server/db { Tx }
import server/row_ids { Id }
import ./access { Owner }

pub fn refuse_twice(voided_at: Moment?) {
  if voided_at is not none {
    fail error.conflict("that's already void", code: "already_void")
  }
}

// The database refuses this unless the same transaction moves the record's weights back.
pub fn mark<T: sql.Named + row_ids.Table of Int>(
  owner: Owner,
  edit tx: Tx,
  rows: sql.Writable<T, sql.Everyone>,
  id: Id<T>,
) {
  by = owner.account_id
  tx.must_change("update {rows} set voided_by = {by}, voided_at = now() where id = {id}")
}
