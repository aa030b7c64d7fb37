// Plants and their production lines.
import error
import json { Json }
import sql { Row }
import server/db { Page, Tx }
import server/http { Created }
import server/verbs { Verbs }
import ./access { Caller, Engineer, User }
import ./api { Added, Paging, Title }

pub fn add_routes(edit router: http.Router<Caller>) {
  router.query("GET /plants", list_plants)
  router.change("POST /plants", add_plant)
  router.query("GET /lines", list_lines)
  router.change("POST /lines", add_line)
}

data Plant is Json, Row { id: Int, name: Text }

fn list_plants(user: User, edit tx: Tx, paging: Paging) -> Page<Plant> {
  claim if succeeds {
    every plant in result.items { not user.is_outsider_at(plant.id) }
  }

  page = tx.page<Plant>(access.visible_plants(user), "id", paging.page())
  user.check_sees(page.items, plant => plant.id)
  page
}

data NewPlant is Json { name: Title }

fn add_plant(engineer: Engineer, edit tx: Tx, new: NewPlant) -> Created<Added> {
  Created(
    tx.execute_one<Added>("""
      insert into {access.editable_plants(engineer)} (name) values ({new.name})
      on conflict (name) do nothing returning id
      """)
      else fail error.conflict("A plant has that name.", code: "name_taken")
  )
}

// For a plant_id in a request's body.
pub fn check_exists(edit tx: Tx, plants: sql.Rows<access.Plants>, id: Int) {
  if tx.find<Plant>(plants, id) is none { fail error.bad_request("No plant has that plant_id.") }
}

pub data Line is Json, Row { id: Int, plant_id: Int, name: Text }

fn list_lines(user: User, edit tx: Tx, paging: Paging) -> Page<Line> {
  claim if succeeds {
    every line in result.items { not user.is_outsider_at(line.plant_id) }
  }

  page = tx.page<Line>(access.visible_lines(user), "id", paging.page())
  user.check_sees(page.items, line => line.plant_id)
  page
}

data NewLine is Json { plant_id: Int, name: Title }

fn add_line(engineer: Engineer, edit tx: Tx, new: NewLine) -> Created<Added> {
  check_exists(edit tx, access.editable_plants(engineer).read_only(), new.plant_id)
  Created(
    tx.execute_one<Added>("""
      insert into {access.editable_lines(engineer)} (plant_id, name)
      values ({new.plant_id}, {new.name})
      on conflict (plant_id, name) do nothing returning id
      """)
      else fail error.conflict("That plant has a line of that name.", code: "name_taken")
  )
}
