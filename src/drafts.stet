// Drafts of the master list, in which engineers prepare changes side by side.
import error
import json { Json }
import sql { Row }
import server/db { Page, Tx }
import server/http { Created }
import server/verbs { Verbs }
import ./access { Caller, Engineer }
import ./api { Added, Paging, Title }
import ./master

pub fn add_routes(edit router: http.Router<Caller>) {
  router.query("GET /drafts", list_drafts)
  router.change("DELETE /drafts/:id", remove_draft)
  router.with(http.Options { cpu: 5s, memory: 512 << 20 }, group => {
    group.change("POST /drafts", add_draft)
  })
}

data Listed is Json, Row { id: Int, name: Text, base_revision: Int }

fn list_drafts(engineer: Engineer, edit tx: Tx, paging: Paging) -> Page<Listed> {
  tx.page<Listed>(access.editable_drafts(engineer).read_only(), "id", paging.page())
}

data NewDraft is Json { name: Title }

fn add_draft(engineer: Engineer, edit tx: Tx, new: NewDraft) -> Created<Added> {
  base_revision = master.revision(edit tx).number
  copied = json.AsText(master.load(edit tx))
  Created(
    tx.execute_one<Added>("""
      insert into {access.editable_drafts(engineer)} (name, base_revision, base, list)
      values ({new.name}, {base_revision}, {copied}, {copied})
      on conflict (name) do nothing returning id
      """)
      else fail error.conflict("A draft has that name.", code: "name_taken")
  )
}

fn remove_draft(engineer: Engineer, edit tx: Tx, id: Int) {
  tx.must_change("delete from {access.editable_drafts(engineer)} where id = {id}")
}
