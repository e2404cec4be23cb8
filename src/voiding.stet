// The owner voids a record that was a mistake. Its weights go back, and it stays in the lists.
import error

pub fn refuse_twice(voided_at: Moment?) {
  if voided_at is not none {
    fail error.conflict("that's already void", code: "already_void")
  }
}
