// Drafts of the master list, in which engineers prepare changes side by side.
import error
import json { Json }
import sql { Row }
import server/db { Page, Tx }
import server/http { Created }
import server/verbs { Verbs }
import ./access { Caller, Engineer, Revision }
import ./api { Added, Paging, Title }
import ./edits
import ./harness { MasterList }
import ./master { Revised }

pub fn add_routes(edit router: http.Router<Caller>) {
  router.query("GET /drafts", list_drafts)
  router.change("DELETE /drafts/:id", remove)
  router.with(http.Options { cpu: 5s, memory: 512 << 20 }, group => {
    group.change("POST /drafts", add_draft)
    group.with(http.Options { max_body: master.max_body }, whole_lists => {
      whole_lists.query("GET /drafts/:id/master", show)
      whole_lists.change("PUT /drafts/:id/master", save)
    })
  })
}

data Listed is Json, Row { id: Int, name: Text, base_revision: Int }

fn list_drafts(engineer: Engineer, edit tx: Tx, paging: Paging) -> Page<Listed> {
  tx.page<Listed>(access.editable_drafts(engineer).read_only(), "id", paging.page())
}

data NewDraft is Json { name: Title, from: Int? }

// A draft's changes are the differences between these two lists. They're kept as JSON until they're
// needed, so that an impact holds no connection while they're parsed.
pub type Stored { base: Text, list: Text }

Stored is Row

pub fn Stored.base_list(self) -> MasterList { parse(@base) }
pub fn Stored.edited_list(self) -> MasterList { parse(@list) }

fn parse(stored: Str) -> MasterList {
  json.decode_saved<MasterList>(stored) catch _ { fail error.other("a stored draft is damaged") }
}

fn find_stored(engineer: Engineer, edit tx: Tx, id: Int) -> Stored? {
  tx.one<Stored>("select base, list from {access.editable_drafts(engineer)} where id = {id}")
}

fn add_draft(engineer: Engineer, edit tx: Tx, new: NewDraft) -> Created<Added> {
  base_revision = master.revision(edit tx).number
  Stored { base, list } = take match new.from {
    some(original) => copy_of_draft(engineer, edit tx, original)
    none => copy_of_master(edit tx)
  }

  Created(
    tx.execute_one<Added>("""
      insert into {access.editable_drafts(engineer)} (name, base_revision, base, list)
      values ({new.name}, {base_revision}, {base}, {list})
      on conflict (name) do nothing returning id
      """)
      else fail error.conflict("A draft has that name.", code: "name_taken")
  )
}

fn copy_of_master(edit tx: Tx) -> Stored {
  list = json.encode(master.load(edit tx))
  Stored { base: list, list }
}

fn copy_of_draft(engineer: Engineer, edit tx: Tx, id: Int) -> Stored {
  original = find_stored(engineer, edit tx, id)
    else fail error.bad_request("No draft has that id.", code: "unknown_draft")
  current = master.load(edit tx)

  // Against the master list as it is now, an edit that the original lacks would look like a change,
  // and a release would undo it. So that copy keeps the original's base.
  if edits.is_up_to_date(original.base_list(), original.edited_list(), current) {
    Stored { ..original, base: json.encode(current) }
  } else {
    original
  }
}

pub fn remove(engineer: Engineer, edit tx: Tx, id: Int) {
  tx.must_change("delete from {access.editable_drafts(engineer)} where id = {id}")
}

// Fails with 404 if there's no such draft.
pub fn revision(engineer: Engineer, edit tx: Tx, id: Int) -> Revision {
  error.found(
    tx.one<Revision>(
      "select revision, stamp from {access.editable_drafts(engineer)} where id = {id}"
    )
  )
}

fn check_exists(engineer: Engineer, edit tx: Tx, id: Int) { _ = revision(engineer, edit tx, id) }

fn show(engineer: Engineer, edit tx: Tx, id: Int) -> http.Response {
  stored = error.found(
    tx.one<json.AsText<MasterList>>(
      "select list from {access.editable_drafts(engineer)} where id = {id}"
    )
  )

  http.json(200, master.written(revision(engineer, edit tx, id), stored.value))
}

fn save(engineer: Engineer, edit tx: Tx, id: Int, edited: Revised) -> Revision {
  // The update can't tell a missing draft from a stale save, and 404 comes before `no_stamp` too.
  check_exists(engineer, edit tx, id)
  was_read = edited.was_read()
  list = edited.list.value

  // A stale save is refused first, as the master list's is. A later refusal rolls this back.
  // `AsText` has the statement refuse a NUL in a colour, as the master list's rows do.
  saved = tx.execute_one<Revision>("""
    update {access.editable_drafts(engineer)}
    set revision = revision + 1, list = {json.AsText(list)}
    where id = {id} and revision = {was_read.number} and stamp::text = {was_read.stamp}
    returning revision, stamp
    """)
    else fail error.conflict("The draft is at another revision.", code: "stale_revision")

  master.check_list(list, tx.all<Int>("select id from {access.editable_lines(engineer)}"))
  saved
}

// A draft's lists, and the master list as it is now.
pub type Lists { pub readonly draft: Stored, pub readonly current: MasterList }

pub fn load_lists(engineer: Engineer, edit tx: Tx, id: Int) -> Lists {
  Lists { draft: error.found(find_stored(engineer, edit tx, id)), current: master.load(edit tx) }
}
