// The one yard that tests start from, and the jobs that they usually do in it. A test that needs
// more adds it with the requests in scene.tests.
import ./scene { JobRequest, created, owner }
import ./units { Kg, Labor }

// Grades
pub const copper = 1
pub const aluminum = 2
pub const steel = 3

// Kinds
pub const motors = 1

// Heaps
pub const motor_bay = 1  // Bay 1

// Copper sells at 8, aluminum at 1.50 and steel at 0.20. The admin has bought `kg` of motors onto
// Bay 1, as purchase 1. If the yard is priced, labor is 20 an hour, disposal 0.10 a kilogram and
// the margin 10%, and motors fetch 0.50 unsorted. Otherwise none of those four has been set.
pub fn with_yard(kg: Str = "10000", is_priced: Bool = true, case: fn()) {
  scene.with_server(() => {
    _ = scene.add_grade("Copper", "copper", "8")
    _ = scene.add_grade("Aluminum", "aluminum", "1.5")
    _ = scene.add_grade("Steel", "other", "0.2")
    _ = scene.add_heap("Bay 1", scene.add_kind("Motors"))
    if is_priced {
      scene.set_rates(labor: "20", disposal: "0.1", margin: "10")
      scene.set_unsorted_price(motors, "0.5")
    }

    _ = created(scene.buy(owner(), motor_bay, kg))
    case()
  })
}

// ## Jobs
// None is recorded until its `send` is called.

// Sorts motors into copper, and the rest is waste.
pub fn copper_job(input: Kg, copper_kg: Kg, hours: Labor = 1) -> JobRequest {
  JobRequest {
    heap: motor_bay,
    input: "{input}",
    hours: "{hours}",
    outputs: [(copper, "{copper_kg}")],
    waste: "{input - copper_kg}",
  }
}
