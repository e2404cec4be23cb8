// Writes out what each report should say, going by the model.
import ../model { Job, Model, days }
import ../scene { body }
import ./numbers { ids, kg, nearest, per_kg, two_places }

fn object(fields: [Text]) -> Text { body(fields.join(",")) }
fn list(items: [Text]) -> Text { "[{items.join(",")}]" }

fn grades_of(books: Model, metal: Str) -> List<Int> {
  ids.filter(grade => books.metal_of(grade) == metal)
}

pub fn filled_heaps(books: Model) -> List<Int> { ids.filter(heap => books.heap(heap) > 0) }

fn unknown_heaps(books: Model) -> List<Int> {
  filled_heaps(books).filter(heap => books.latest(books.kind_of(heap)).is_empty())
}

fn unestimated(books: Model) -> Text {
  "'unestimated_kg':{kg(ids.sum(heap => books.unestimated(heap)))}"
}

fn heap_line(books: Model, heap: Int) -> Text {
  body(
    "'id':{heap},'name':'Bay {heap}','kind_id':{books.kind_of(heap)},'kg':{kg(books.heap(heap))}"
  )
}

pub fn heaps(books: Model) -> Text { list(ids.map(heap => heap_line(books, heap))) }

fn metal_total(books: Model, metal: Str) -> Text {
  in_piles = grades_of(books, metal).sum(grade => books.pile(grade))
  in_heaps = grades_of(books, metal).sum(grade => books.in_heaps(grade))
  "'{metal}':{body("'in_piles_kg':{kg(in_piles)},'in_heaps_kg':{kg(in_heaps)}")}"
}

fn metal_in_heap(books: Model, metal: Str, heap: Int) -> Text {
  estimates = grades_of(books, metal).filter_map(grade => books.hidden(heap, grade))
  "'{metal}_kg':{if unknown_heaps(books).has(heap) { "null" } else { kg(estimates.sum()) }}"
}

fn grade_weights(books: Model, grade: Int) -> Text {
  "'in_pile_kg':{kg(books.pile(grade))},'in_heaps_kg':{kg(books.in_heaps(grade))}"
}

pub fn stock(books: Model) -> Text {
  by_grade = ids.map(grade => object([
    "'grade_id':{grade},'name':'Grade {grade}','metal':'{books.metal_of(grade)}'",
    grade_weights(books, grade),
  ]))
  by_heap = filled_heaps(books).map(heap => object([
    "'heap_id':{heap},'name':'Bay {heap}','kg':{kg(books.heap(heap))}",
    metal_in_heap(books, "copper", heap),
    metal_in_heap(books, "aluminum", heap),
  ]))
  object([
    metal_total(books, "copper"),
    metal_total(books, "aluminum"),
    unestimated(books),
    "'grades':{list(by_grade)},'heaps':{list(by_heap)}",
  ])
}

pub fn warning(books: Model, grade: Int) -> Text? {
  sale = try books.first_at_risk(grade)
  promised = books.queue(grade).sum(each => books.owed(each))
  at_risk =
    "'sale_id':{sale.id},'grade_id':{grade},'due_on':'{days[sale.day]}','kg':{kg(books.owed(sale))}"
  object([
    "'grade_id':{grade},'name':'Grade {grade}','promised_kg':{kg(promised)}",
    grade_weights(books, grade),
    "'short_kg':{kg(promised - books.pile(grade) - books.in_heaps(grade))}",
    "'first_at_risk':{body(at_risk)}",
  ])
}

pub fn warnings(books: Model) -> Text {
  object(["'items':{list(ids.filter_map(grade => warning(books, grade)))}", unestimated(books)])
}

pub fn ceilings(books: Model) -> Text {
  list([1, 2, 3].map(kind => object([
    "'kind_id':{kind},'name':'Kind {kind}'",
    "'ceiling_per_kg':{books.ceiling(kind).map(price => per_kg(price)) else "null"}",
    "'jobs':{books.latest(kind).size}",
    "'sorted_kg':{kg(books.latest(kind).sum(job => job.input()))}",
  ])))
}

pub fn advice(books: Model) -> Text {
  var sort = List<Text>(), leave = List<Text>()
  appraised =
    filled_heaps(books).filter_map(heap => books.appraisal(heap).map(worth => (heap, worth)))
  for (heap, worth) in appraised.sorted_by(((heap, worth)) => (-worth.profit(), heap)) {
    line = object([
      "'heap_id':{heap},'name':'Bay {heap}','kg':{kg(books.heap(heap))}",
      "'is_recommended':{worth.profit() > 0},'sorted_value':{two_places(worth.sorted)}",
      "'unsorted_value':{two_places(worth.unsorted)}",
      "'gain':{two_places(worth.sorted - worth.unsorted)},'labor_cost':{two_places(worth.labor)}",
      "'disposal_cost':{two_places(worth.disposal)},'profit':{two_places(worth.profit())}",
    ])
    if worth.profit() > 0 { sort.push(line) } else { leave.push(line) }
  }

  unknown = unknown_heaps(books).map(heap => heap_line(books, heap))
  body("'sort':{list(sort)},'leave':{list(leave)},'unknown':{list(unknown)}")
}

pub fn learned(books: Model, jobs: [Job]) -> Text {
  input = jobs.sum(job => job.input())
  if input == 0 { return "null" }
  by_grade = ids.filter_map(grade => {
    grams = jobs.sum(job => job.outputs[grade - 1])
    if grams == 0 { return none }
    percent = two_places(nearest(10_000 * grams, input))
    some(body("'grade_id':{grade},'metal':'{books.metal_of(grade)}','percent':{percent}"))
  })

  by_kind = [1, 2, 3].filter(kind => books.passed_to(kind, jobs) > 0).map(kind => {
    percent = two_places(nearest(10_000 * books.passed_to(kind, jobs), input))
    body("'kind_id':{kind},'percent':{percent}")
  })

  object([
    "'jobs':{jobs.size},'input_kg':{kg(input)}",
    "'hours_per_tonne':{two_places(nearest(1_000_000 * jobs.sum(job => job.hours), input))}",
    "'waste_percent':{two_places(nearest(10_000 * jobs.sum(job => job.waste), input))}",
    "'grades':{list(by_grade)},'to_kinds':{list(by_kind)}",
  ])
}

pub fn sales(books: Model) -> Text {
  list(books.sales.reversed().map(sale => {
    status = if sale.is_canceled {
      "canceled"
    } else if books.owed(sale) == 0 {
      "delivered"
    } else {
      "open"
    }

    object([
      "'id':{sale.id},'grade_id':{sale.grade},'buyer':'Mill','kg':{kg(sale.grams)}",
      "'due_on':'{days[sale.day]}','delivered_kg':{kg(books.delivered(sale))},'status':'{status}'",
    ])
  }))
}
