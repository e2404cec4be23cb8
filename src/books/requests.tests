// Sends the model's actions to the server.
import server/scenarios { Reply }
import ../model { Action, Job, Model, days, picked }
import ../scene { JobRequest, body, owner, void }
import ./numbers { ids, kg, per_kg, two_places }

pub fn set_up(books: Model) {
  for at, metal in books.metals {
    _ = scene.add_grade("Grade {at + 1}", metal.name, per_kg(books.grade_prices[at]))
  }

  for at, price in books.kind_prices {
    _ = scene.add_kind("Kind {at + 1}", unsorted_price: per_kg(price))
  }

  for at, kind in books.heap_kinds { _ = scene.add_heap("Bay {at + 1}", kind) }

  expect send(books, :set_rates(books.rates)).status() == 200
}

pub fn send(books: Model, action: Action) -> Reply {
  match action {
    :buy(heap, grams, price) => scene.buy(owner(), heap, kg(grams), per_kg(price))
    :sort(job) => request_for(books, job).send()
    :promise(grade, grams, day) => scene.promise(grade, kg(grams), days[day])
    :deliver(pick, grams, by) => {
      weigher = if by == :clerk { scene.hire("cleo", "clerk") } else { owner() }
      scene.deliver(picked(pick, books.sales.size), kg(grams), by: weigher)
    }
    :cancel(pick) => owner().post("/sales/{picked(pick, books.sales.size)}/cancel", "")
    :void_purchase(pick) => void("purchases", picked(pick, books.purchases.size))
    :void_job(pick) => void("jobs", picked(pick, books.jobs.size))
    :void_delivery(pick) => void("deliveries", picked(pick, books.deliveries.size))
    :adjust_heap(heap, change) => scene.adjust("'heap_id':{heap}", kg(change))
    :adjust_pile(grade, change) => scene.adjust("'grade_id':{grade}", kg(change))
    :price_grade(grade, price) =>
      owner().patch("/grades/{grade}", body("'price_per_kg':{per_kg(price)}"))
    :price_kind(kind, price) =>
      owner().patch("/kinds/{kind}", body("'unsorted_price_per_kg':{per_kg(price)}"))
    :set_rates(rates) => owner().put("/rates", body("""
      'labor_per_hour':{two_places(rates.wage)},'disposal_per_kg':{per_kg(rates.disposal)},
      'margin_percent':{two_places(rates.margin)}
      """))
    :correct_heap(heap, kind) => scene.change_kind(heap, kind)
    :correct_grade(grade, metal) => owner().patch("/grades/{grade}", body("'metal':'{metal.name}'"))
  }
}

fn request_for(books: Model, job: Job) -> JobRequest {
  yielded = ids.filter(grade => job.outputs[grade - 1] > 0)
  JobRequest {
    heap: job.heap,
    input: kg(job.input()),
    hours: two_places(job.hours),
    outputs: yielded.map(grade => (grade, kg(job.outputs[grade - 1]))),
    to_heaps: job.to_heaps.map(each => (Int(each.heap), kg(each.grams))),
    waste: kg(job.waste),
    difference: kg(job.difference),
    reason: "scales",
    in_place_of: job.in_place_of.map(pick => picked(pick, books.jobs.size)),
  }
}
