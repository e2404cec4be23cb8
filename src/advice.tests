import keys
import server/scenarios
import ./scene { JobRequest, body, buy, created, owner }
import ./yard {
  add_stages, motor_bay, motor_job, motors, stator_bay, stator_job, stators, stripping_job,
  with_yard,
}

with scenarios
with Keys, KeyChecks = scene.test_keys()

test "advice ranks the heaps, and shows its working" {
  with_yard(kg: "300", is_priced: false, () => {
    _ = buy(owner(), scene.add_heap("Bay 2", motors), kg: "1000")
    _ = buy(owner(), scene.add_heap("Drums", scene.add_kind("Cable")), kg: "30")
    _ = scene.add_heap("Empty", motors)
    _ = motor_job.send()
    scene.set_unsorted_price(motors, "0.5")
    expect owner().get("/advice").text_at("code") == "rates_not_set"

    scene.set_rates(labor: "20", disposal: "0.1", margin: "10")
    reply = owner().get("/advice")
    expect reply.json_at("sort.0") == body(
      """
        'heap_id':2,'name':'Bay 2','kg':1000.000,'is_recommended':true,'sorted_value':1220.00,
        'unsorted_value':500.00,'gain':720.00,'labor_cost':400.00,'disposal_cost':10.00,
        'profit':310.00
        """.replace("\n", "")
    )
    expect reply.json_at("sort.1.profit") == "62.00" and reply.int_at("leave.size") == 0
    expect reply.int_at("unknown.size") == 1 and reply.text_at("unknown.0.name") == "Drums"

    scene.set_rates(labor: "35.5", disposal: "0.1", margin: "10")  // This breaks even.
    dearer = owner().get("/advice")
    expect dearer.int_at("sort.size") == 0 and dearer.json_at("leave.0.profit") == "0.00"
  })
}

// The heaps' ids, in the order that one of the advice's lists has them.
fn listed(list: Str) -> List<Int> {
  reply = owner().get("/advice")
  List.filled_by(reply.int_at("{list}.size"), at => reply.int_at("{list}.{at}.heap_id"))
}

test "two kinds that yield alike are each judged by their own unsorted price" {
  with_yard(is_priced: false, () => {
    radiators = scene.add_kind("Radiators")
    stack = scene.add_heap("Stack", radiators)
    _ = buy(owner(), stack, kg: "1000")
    _ = motor_job.send()
    _ = JobRequest { ..motor_job, heap: stack }.send()
    scene.set_rates(labor: "20", disposal: "0.1", margin: "10")  // Sorting clears 0.81 a kg.

    scene.set_unsorted_price(radiators, "0.9")
    expect listed("sort") == [motor_bay] and listed("leave") == [stack]

    scene.set_unsorted_price(radiators, "0.8")
    scene.set_unsorted_price(motors, "0.9")
    expect listed("sort") == [stack] and listed("leave") == [motor_bay]
  })
}

test "each list has the most profitable heap first, and the older of two that tie" {
  with_yard(kg: "300", is_priced: false, () => {
    _ = motor_job.send()
    for at, kg in ["50", "900", "200"] {
      _ = buy(owner(), scene.add_heap("Bay {at + 2}", motors), kg)
    }

    scene.set_rates(labor: "20", disposal: "0.1", margin: "10")
    expect listed("sort") == [3, 1, 4, 2]
    scene.set_rates(labor: "90", disposal: "0.1", margin: "10")  // Now the smallest loses least.
    expect listed("leave") == [2, 1, 4, 3]
  })
}

test "a sorted value counts what's passed on, and the costs are the heap's own stage" {
  with_yard(() => {
    add_stages()
    _ = created(stripping_job.send())
    expect owner().get("/advice").int_at("unknown.0.id") == stator_bay

    _ = created(stator_job.send())
    reply = owner().get("/advice")
    expect listed("sort") == [motor_bay, stator_bay]
    figures = ["sorted_value", "labor_cost", "disposal_cost", "profit"]
    expect figures.map(name => reply.json_at("sort.0.{name}"))
      == ["9652.50", "900.00", "342.00", "3910.50"]
    expect reply.json_at("sort.1.profit") == "217.50"

    scene.set_unsorted_price(stators, "2")
    dearer = owner().get("/advice")
    expect dearer.json_at("sort.0.profit") == "6048.00"
    expect listed("leave") == [stator_bay] and dearer.json_at("leave.0.profit") == "-142.50"
  })
}
