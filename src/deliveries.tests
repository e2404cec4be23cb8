import keys
import tasks
import server/scenarios
import ./scene { created, deliver, owner, pile_kg, promise, void, warning_count }
import ./yard { copper, motor_job, with_yard }

with scenarios
with Keys, KeyChecks = scene.test_keys()

test "a sale is delivered in loads, which come only from the pile" {
  with_yard(() => {
    _ = motor_job.send()
    sale = created(promise(copper, kg: "20"))
    expect pile_kg(copper) == "12.000"
    expect deliver(sale, "12.001").text_at("code") == "not_enough"
    expect deliver(sale, "12").status() == 201 and pile_kg(copper) == "0.000"

    _ = motor_job.send()
    expect deliver(sale, "9.001").text_at("code") == "more_than_owed"
    expect deliver(sale, "8").status() == 201 and pile_kg(copper) == "4.000"
    expect owner().get("/sales?status=delivered").json_at("items.0.delivered_kg") == "20.000"
    expect owner().get("/deliveries?sale_id={sale}").int_at("items.size") == 2
    expect owner().post("/sales/{sale}/cancel", "").text_at("code") == "sale_closed"
  })
}

test "a canceled sale keeps its deliveries, and takes no more from the clerk" {
  with_yard(() => {
    _ = motor_job.send()
    sale = created(promise(copper, kg: "10"))
    _ = deliver(sale, "4")
    expect owner().post("/sales/{sale}/cancel", "").text_at("status") == "canceled"
    expect deliver(sale, "1", by: scene.hire("cleo", "clerk")).text_at("code") == "sale_closed"
    expect pile_kg(copper) == "8.000"
  })
}

test "two buyers can't be given the same metal at once" {
  with_yard(() => {
    _ = motor_job.send()
    promised = [created(promise(copper, kg: "10")), created(promise(copper, kg: "10"))]
    expect tasks.map_index(2, i => deliver(promised[i], "10").status()).sorted() == [201, 409]
    expect pile_kg(copper) == "2.000"
  })
}

fn add_to_pile(kg: Str) { _ = created(scene.adjust("'grade_id':{copper}", kg)) }

// Returns the first sale's status, and what has been delivered on it.
fn first_sale() -> (Text, Text) {
  listed = owner().get("/sales")
  at = listed.int_at("items.size") - 1
  (listed.text_at("items.{at}.status"), listed.json_at("items.{at}.delivered_kg"))
}

test "the owner can mend a delivery on a canceled sale" {
  with_yard(() => {
    crew = scene.hire_crew()
    add_to_pile("700")
    sale = created(promise(copper, kg: "1000"))
    wrong = created(deliver(sale, "660", by: crew.clerk))
    expect owner().post("/sales/{sale}/cancel", "").status() == 200
    expect void("deliveries", wrong).status() == 200

    expect deliver(sale, "600", by: crew.clerk).text_at("code") == "sale_closed"
    expect deliver(sale, "600", by: crew.partner).status() == 201
    expect first_sale() == ("canceled", "600.000")
    expect pile_kg(copper) == "100.000" and warning_count() == 0
    expect promise(copper, kg: "700").json_at("warning.short_kg") == "600.000"
  })
}

test "a sale takes up to 5% over its weight, which does nothing for another sale" {
  with_yard(() => {
    clerk = scene.hire_crew().clerk
    add_to_pile("1100")
    sale = created(promise(copper, kg: "1000"))
    other = created(promise(copper, kg: "100"))
    load = created(deliver(sale, "1020", by: clerk))
    expect first_sale() == ("delivered", "1020.000") and pile_kg(copper) == "80.000"
    warned = owner().get("/warnings")
    expect warned.json_at("items.0.promised_kg") == "100.000"
    expect warned.json_at("items.0.short_kg") == "20.000"
    expect warned.int_at("items.0.first_at_risk.sale_id") == other

    expect deliver(sale, "1", by: clerk).text_at("code") == "sale_closed"
    expect deliver(sale, "30.001").text_at("code") == "more_than_owed"
    expect void("deliveries", created(deliver(sale, "30"))).status() == 200
    expect first_sale() == ("delivered", "1020.000")
    expect void("deliveries", load).status() == 200
    expect first_sale() == ("open", "0.000") and warning_count() == 0

    expect deliver(sale, "1050.001", by: clerk).text_at("code") == "more_than_owed"
    expect deliver(sale, "1050", by: clerk).status() == 201
  })
}

test "the most that a load may weigh is rounded down, and the pile has to hold all of it" {
  with_yard(() => {
    add_to_pile("10")
    sale = created(promise(copper, kg: "10.019"))
    refused = deliver(sale, "10.520")
    expect refused.status() == 409 and refused.text_at("code") == "more_than_owed"
    expect refused.text_at("error").contains(" 10.519 kg")
    expect deliver(sale, "10.519").text_at("code") == "not_enough"
    add_to_pile("1")
    expect deliver(sale, "10.519").status() == 201 and pile_kg(copper) == "0.481"
    expect deliver(sale, "0.001").text_at("error").contains(" 0.000 kg")
  })
}

test "loads that are weighed at once can't take a sale over its limit together" {
  with_yard(is_priced: false, () => {
    add_to_pile("2000")
    sale = created(promise(copper, kg: "1000"))
    _ = created(deliver(sale, "990"))
    weighers = [scene.hire("cleo", "clerk"), scene.hire("pat", "owner"), owner()]
    statuses =
      simulate(only: [], () => tasks.map(weighers, each => deliver(sale, "31", by: each).status()))
    expect statuses.sorted() == [201, 409, 409]
    expect first_sale() == ("delivered", "1021.000") and pile_kg(copper) == "979.000"
  })
}
