// Why the stock report's estimates never add up to more than the heaps weigh.
part of stock

// A weight that's filed under an id is found at most once among the grades.
proof fn found_once(all_grades: [Grade], id: Id<Grades>, grams: Int) {
  require all_grades.all_distinct(grade => grade.id), grams >= 0
  claim all_grades.sum(grade => if id == grade.id { grams } else { 0 })
    == if all_grades.any(grade => grade.id == id) { grams } else { 0 }
}

proof fn one_heap_fits(all_grades: [Grade], heap: Heap, makeups: Makeups) {
  require all_grades.all_distinct(grade => grade.id)
  claim all_grades.sum(grade => grams_of_grade(grade.id, heap, makeups))
    <= heap.kg.units - makeup.unestimated_grams(heap.kind_id, heap.kg, makeups)

  if makeups.get(heap.kind_id) is some(made) {
    sum_by_rows_or_columns(
      all_grades,
      made.grades,
      (grade, each) => if each.grade_id == grade.id { made.share(each.kg, heap.kg) } else { 0 },
      grade => grams_of_grade(grade.id, heap, makeups),
      each => all_grades.sum(grade => if each.grade_id == grade.id {
        made.share(each.kg, heap.kg)
      } else {
        0
      }),
    )
    prove every each in made.grades {
      all_grades.sum(grade => if each.grade_id == grade.id {
        made.share(each.kg, heap.kg)
      } else {
        0
      }) <= made.share(each.kg, heap.kg)
    } by {
      found_once(all_grades, each.grade_id, made.share(each.kg, heap.kg))
    }

    makeup.shares_fit(made, heap.kg)
  }
}

proof fn estimates_fit(all_grades: [Grade], unsorted: [Heap], makeups: Makeups) {
  claim if all_grades.all_distinct(grade => grade.id) {
    all_grades.sum(grade => unsorted.sum(heap => grams_of_grade(grade.id, heap, makeups)))
        + unsorted.sum(heap => makeup.unestimated_grams(heap.kind_id, heap.kg, makeups))
      <= unsorted.sum(heap => heap.kg.units)
  }

  if all_grades.all_distinct(grade => grade.id) {
    sum_by_rows_or_columns(
      all_grades,
      unsorted,
      (grade, heap) => grams_of_grade(grade.id, heap, makeups),
      grade => unsorted.sum(heap => grams_of_grade(grade.id, heap, makeups)),
      heap => all_grades.sum(grade => grams_of_grade(grade.id, heap, makeups)),
    )
    prove every heap in unsorted {
      all_grades.sum(grade => grams_of_grade(grade.id, heap, makeups))
        <= heap.kg.units - makeup.unestimated_grams(heap.kind_id, heap.kg, makeups)
    } by {
      one_heap_fits(all_grades, heap, makeups)
    }
  }
}

proof fn two_metals_fit(by_grade: [GradeStock]) {
  require every line in by_grade { line.in_heaps_kg >= 0 }
  claim by_grade.sum(line => if line.metal == :copper { line.in_heaps_kg.units } else { 0 })
      + by_grade.sum(line => if line.metal == :aluminum { line.in_heaps_kg.units } else { 0 })
    <= by_grade.sum(line => line.in_heaps_kg.units)
  claim by_grade.sum(line => if line.metal == :copper { line.in_pile_kg.units } else { 0 })
      + by_grade.sum(line => if line.metal == :aluminum { line.in_pile_kg.units } else { 0 })
    <= by_grade.sum(line => line.in_pile_kg.units)
}
