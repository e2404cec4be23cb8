// Why the stock report's estimates never add up to more than the heaps weigh.
part of stock

// A weight that's filed under an id is found at most once among the grades.
proof fn found_once(all_grades: [Grade], id: Id<Grades>, grams: Int) {
  require all_grades.all_distinct(grade => grade.id), grams >= 0
  claim all_grades.sum(grade => if id == grade.id { grams } else { 0 })
    == if all_grades.any(grade => grade.id == id) { grams } else { 0 }
}

proof fn one_heap_fits(all_grades: [Grade], heap: Heap, samples: Map<Id<Kinds>, Sample>) {
  require all_grades.all_distinct(grade => grade.id)
  claim all_grades.sum(grade => grams_of_grade(grade.id, heap, samples))
    <= if samples.has(heap.kind_id) { heap.kg.units } else { 0 }

  if samples.get(heap.kind_id) is some(tried) {
    sum_by_rows_or_columns(
      all_grades,
      tried.recovered,
      (grade, each) => if each.grade_id == grade.id { tried.share(each, heap.kg) } else { 0 },
      grade => grams_of_grade(grade.id, heap, samples),
      each => all_grades.sum(grade => if each.grade_id == grade.id {
        tried.share(each, heap.kg)
      } else {
        0
      }),
    )
    prove every each in tried.recovered {
      all_grades.sum(grade => if each.grade_id == grade.id {
        tried.share(each, heap.kg)
      } else {
        0
      }) <= tried.share(each, heap.kg)
    } by {
      found_once(all_grades, each.grade_id, tried.share(each, heap.kg))
    }

    sample.shares_fit(tried, heap.kg)
  }
}

proof fn estimates_fit(all_grades: [Grade], unsorted: [Heap], samples: Map<Id<Kinds>, Sample>) {
  claim if all_grades.all_distinct(grade => grade.id) {
    all_grades.sum(grade => unsorted.sum(heap => grams_of_grade(grade.id, heap, samples)))
        + unsorted.sum(heap => if samples.has(heap.kind_id) { 0 } else { heap.kg.units })
      <= unsorted.sum(heap => heap.kg.units)
  }

  if all_grades.all_distinct(grade => grade.id) {
    sum_by_rows_or_columns(
      all_grades,
      unsorted,
      (grade, heap) => grams_of_grade(grade.id, heap, samples),
      grade => unsorted.sum(heap => grams_of_grade(grade.id, heap, samples)),
      heap => all_grades.sum(grade => grams_of_grade(grade.id, heap, samples)),
    )
    prove every heap in unsorted {
      all_grades.sum(grade => grams_of_grade(grade.id, heap, samples))
        <= if samples.has(heap.kind_id) { heap.kg.units } else { 0 }
    } by {
      one_heap_fits(all_grades, heap, samples)
    }
  }
}

proof fn two_metals_fit(by_grade: [GradeStock]) {
  require every line in by_grade { line.in_heaps_kg >= 0 }
  claim by_grade.sum(line => if line.metal == :copper { line.in_heaps_kg.units } else { 0 })
      + by_grade.sum(line => if line.metal == :aluminum { line.in_heaps_kg.units } else { 0 })
    <= by_grade.sum(line => line.in_heaps_kg.units)
  claim by_grade.sum(line => if line.metal == :copper { line.in_pile_kg.units } else { 0 })
      + by_grade.sum(line => if line.metal == :aluminum { line.in_pile_kg.units } else { 0 })
    <= by_grade.sum(line => line.in_pile_kg.units)
}
