// The one yard that tests start from, and the jobs that they usually do in it. A test that needs
// more adds it with the requests in scene.tests.
import ./scene { JobRequest, created, new_job, owner }
import ./units { Kg, Labor }

// Grades
pub const copper = 1
pub const aluminum = 2
pub const steel = 3

// Kinds, and the heap of each. Only the motors are there before `add_stages`.
pub const motors = 1
pub const stators = 2
pub const windings = 3
pub const motor_bay = 1    // Bay 1
pub const stator_bay = 2   // Bay 2
pub const winding_bay = 3  // Bay 3

// Copper sells at 8, aluminum at 1.50 and steel at 0.20. The admin has bought `kg` of motors onto
// Bay 1, as purchase 1. If the yard is priced, labor is 20 an hour, disposal 0.10 a kilogram and
// the margin 10%, and motors fetch 0.50 unsorted. Otherwise none of those four has been set.
//
// A simulation tries more faults and orders if its setup is short, so leave its yard unpriced.
pub fn with_yard(kg: Str = "10000", is_priced: Bool = true, case: fn()) {
  scene.with_server(() => {
    _ = scene.add_grade("Copper", "copper", "8")
    _ = scene.add_grade("Aluminum", "aluminum", "1.5")
    _ = scene.add_grade("Steel", "other", "0.2")
    _ = scene.add_kind("Motors", unsorted_price: if is_priced { "0.5" } else { none })
    _ = scene.add_heap("Bay 1", motors)
    if is_priced { scene.set_rates(labor: "20", disposal: "0.1", margin: "10") }
    _ = created(scene.buy(owner(), motor_bay, kg))
    case()
  })
}

// Adds the kinds that motors are stripped into, and an empty heap of each. Stators fetch 0.80
// unsorted, and windings nothing.
pub fn add_stages() {
  _ = scene.add_heap("Bay 2", scene.add_kind("Stators", unsorted_price: "0.8"))
  _ = scene.add_heap("Bay 3", scene.add_kind("Windings"))
}

// What those three heaps hold, and then the piles of copper and aluminum.
pub fn weights() -> List<Text> {
  [motor_bay, stator_bay, winding_bay].map(heap => scene.heap_kg(heap))
    + [copper, aluminum].map(grade => scene.pile_kg(grade))
}

// ## Jobs
// None is recorded until its `send` is called.

pub const motor_job = new_job(
  motor_bay,
  "100",
  hours: "2",
  outputs: [(copper, "12"), (aluminum, "8"), (steel, "70")],
  waste: "10",
)

// Sorts motors into copper, and the rest is waste.
pub fn copper_job(input: Kg, copper_kg: Kg, hours: Labor = 1) -> JobRequest {
  new_job(
    motor_bay,
    "{input}",
    hours: "{hours}",
    outputs: [(copper, "{copper_kg}")],
    waste: "{input - copper_kg}",
  )
}

pub const stripping_job = new_job(
  motor_bay,
  "1000",
  hours: "5",
  outputs: [(copper, "20"), (aluminum, "100")],
  to_heaps: [(stator_bay, "500")],
  waste: "380",
)

pub const stator_job =
  new_job(stator_bay, "200", hours: "4", outputs: [(copper, "50")], waste: "150")

// Passes all of its input on to one heap.
pub fn passing_job(from: Int, to: Int, kg: Str = "10") -> JobRequest {
  new_job(from, kg, to_heaps: [(to, kg)])
}
