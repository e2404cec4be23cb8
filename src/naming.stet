// No two grades, kinds or heaps have the same name. A unique index on each table sees to that.
import error
import sql
import server/db { Tx }

// `noun` says what has the name, for the message.
pub fn taken(noun: Literal) -> error.Error {
  error.conflict("another {noun} has that name", code: "name_taken")
}

// Saves an edit that may have changed the row's name.
pub fn save<T: sql.Named, R: sql.Row>(
  edit tx: Tx,
  rows: sql.Writable<T, sql.Everyone>,
  stored: R,
  edited: R,
  noun: Literal,
) {
  // Outside a savepoint, the save would be sent too late to catch its refusal.
  tx.savepoint(
    same => same.save(rows, stored, edited)
  ) catch error.Error { cause: :duplicate(_), .. } {
    fail taken(noun)
  }
}
