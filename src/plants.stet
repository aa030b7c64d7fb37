// Plants and their production lines.
import error
import json { Json }
import sql { Row }
import server/db { Page, Tx }
import server/http { Created }
import server/verbs { Verbs }
import ./access { Engineer, User }
import ./api { Added, Paging, Title }

pub fn add_routes(edit router: http.Router<Text>) {
  router.read("GET /plants", list_plants)
  router.change("POST /plants", add_plant)
}

data Plant is Json, Row { id: Int, name: Text }

fn list_plants(user: User, paging: Paging) -> Page<Plant> {
  db.page<Plant>(access.visible_plants(user), "id", paging.page())
}

data NewPlant is Json { name: Title }

fn add_plant(engineer: Engineer, edit tx: Tx, new: NewPlant) -> Created<Added> {
  Created(
    tx.execute_one<Added>("""
      insert into {access.editable_plants(engineer)} (name) values ({new.name})
      on conflict (name) do nothing returning id
      """)
      else fail error.conflict("A plant has that name.", code: "name_taken")
  )
}
