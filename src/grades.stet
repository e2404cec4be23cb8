// The grades that sorted metal is sold by. Each has one finished pile.
import error
import json { Json }
import sql { Row }
import server/db { Tx }
import server/http { Created }
import server/row_ids { Id }
import server/verbs { Verbs }
import ./access { Grades, Owner, Worker }
import ./holding
import ./naming
import ./tokens { Bearer }
import ./units { Held, Kg, Name, Price }

pub fn add_routes(edit router: http.Router<Bearer>) {
  router.query("GET /grades", list_grades)
  router.change("POST /grades", add_grade)
  router.change("PATCH /grades/:id", edit_grade)
}

pub type Metal = copper | aluminum | other
pub Metal is Json
pub Metal is Row

pub data Grade is Json, Row {
  id: Id<Grades>,
  name: Name,
  metal: Metal,
  price_per_kg: Price,
  pile_kg: Held,
}

pub fn all(edit tx: Tx) -> List<Grade> {
  tx.all<Grade>("select * from {access.grades()} order by id")
}

pub fn find(edit tx: Tx, id: Id<Grades>) -> Grade {
  tx.find<Grade>(access.grades(), id) else fail error.not_found("there's no such grade")
}

// The database refuses this unless the same transaction saves the record that explains it.
pub fn change_pile(edit tx: Tx, id: Id<Grades>, change: Kg) {
  kg = holding.after(find(edit tx, id).pile_kg, change, "pile")
  tx.must_change("update {access.piles_to_reweigh()} set pile_kg = {kg} where id = {id}")
}

data GradeList is Json { items: List<Grade> }

fn list_grades(_: Worker, edit tx: Tx) -> GradeList { GradeList { items: all(edit tx) } }

data Details is Json { name: Name, metal: Metal, price_per_kg: Price }

fn add_grade(owner: Owner, edit tx: Tx, new: Details) -> Created<Grade> {
  Created(
    tx.execute_one<Grade>("""
      insert into {access.grades_to_manage(owner)} (name, metal, price_per_kg)
      values ({new.name}, {new.metal}, {new.price_per_kg})
      on conflict (name) do nothing returning *
      """)
      else fail naming.taken("grade")
  )
}

// Records only name their grade. So once it has a new metal, every report counts it as if it always
// had.
fn edit_grade(owner: Owner, edit tx: Tx, id: Id<Grades>, patch: http.Patch<Details>) -> Grade {
  grade = find(edit tx, id)
  new = patch.applied_to(Details {
    name: grade.name,
    metal: grade.metal,
    price_per_kg: grade.price_per_kg,
  })

  edited = Grade { ..grade, name: new.name, metal: new.metal, price_per_kg: new.price_per_kg }
  naming.save(edit tx, access.grades_to_manage(owner), grade, edited, "grade")
  edited
}
