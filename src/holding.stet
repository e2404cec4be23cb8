// How the weight of a heap or a pile may change.
import error
import ./units { Held, Kg }

// `place` says what holds the weight, for the message.
pub fn after(held: Held, change: Kg, place: Literal) -> Held {
  claim succeeds == (0 <= held + change <= units.max_held)
  claim if succeeds { result == held + change }

  if change < -held {
    fail error.conflict("the {place} holds only {held} kg", code: "not_enough")
  }

  if change > units.max_held - held {
    fail error.conflict("a {place} can't hold more than {units.max_held} kg", code: "too_much")
  }

  held + change
}

expect after(5, -5, "heap") == 0
expect after(5, -5.001, "heap") fails error.Error { status: 409, .. }
expect after(units.max_held, 0.001, "heap") fails error.Error { status: 409, .. }
