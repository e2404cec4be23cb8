// The grades that sorted metal is sold by.
import error
import json { Json }
import sql { Row }
import server/db { Tx }
import server/http { Created }
import server/row_ids { Id }
import server/verbs { Verbs }
import ./access { Grades, Owner }
import ./units { Name, Price }

pub fn add_routes(edit router: http.Router<Text>) { router.change("POST /grades", add_grade) }

pub type Metal = copper | aluminum | other
pub Metal is Json
pub Metal is Row

pub data Grade is Json, Row { id: Id<Grades>, name: Text, metal: Metal, price_per_kg: Price }

data NewGrade is Json { name: Name, metal: Metal, price_per_kg: Price }

fn add_grade(owner: Owner, edit tx: Tx, new: NewGrade) -> Created<Grade> {
  Created(
    tx.execute_one<Grade>("""
      insert into {access.grades_to_manage(owner)} (name, metal, price_per_kg)
      values ({new.name}, {new.metal}, {new.price_per_kg})
      on conflict (name) do nothing returning *
      """)
      else fail error.conflict("another grade has that name", code: "name_taken")
  )
}
