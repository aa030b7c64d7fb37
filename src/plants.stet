// Plants and their production lines.
import error
import json { Json }
import server/db { Tx }
import server/http { Created }
import server/verbs { Verbs }
import ./access { Engineer }
import ./api { Added, Title }

pub fn add_routes(edit router: http.Router<Text>) { router.change("POST /plants", add_plant) }

data NewPlant is Json { name: Title }

fn add_plant(engineer: Engineer, edit tx: Tx, new: NewPlant) -> Created<Added> {
  Created(
    tx.execute_one<Added>("""
      insert into {access.editable_plants(engineer)} (name) values ({new.name})
      on conflict (name) do nothing returning id
      """)
      else fail error.conflict("A plant has that name.", code: "name_taken")
  )
}
