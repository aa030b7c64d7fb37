// A plant's vehicle variants, each with the options that it has.
import error
import json { Json }
import sql { Row }
import server/db { Page, Tx }
import server/http { Created }
import server/verbs { Verbs }
import ./access { Caller, Engineer, User }
import ./api { Added, Paging, Title }
import ./harness { Name }
import ./plants { Line }

pub fn add_routes(edit router: http.Router<Caller>) {
  router.query("GET /variants", list_variants)
  router.change("POST /variants", add_variant)
  router.change("DELETE /variants/:id", remove_variant)
}

pub data Variant is Json, Row { id: Int, plant_id: Int, name: Text, options: List<Name> }

// Every line of its plant builds a variant, and no other line does.
pub fn Variant.is_built_on(self, line: Line) -> Bool { line.plant_id == @plant_id }

fn list_variants(user: User, edit tx: Tx, paging: Paging) -> Page<Variant> {
  claim if succeeds {
    every variant in result.items { not user.is_outsider_at(variant.plant_id) }
  }

  page = tx.page<Variant>(access.visible_variants(user), "id", paging.page())
  user.check_sees(page.items, variant => variant.plant_id)
  page
}

data NewVariant is Json { plant_id: Int, name: Title, options: List<Name> }

fn add_variant(engineer: Engineer, edit tx: Tx, new: NewVariant) -> Created<Added> {
  plants.check_exists(edit tx, access.editable_plants(engineer).read_only(), new.plant_id)
  options = checked_options(edit tx, new.options)
  Created(
    tx.execute_one<Added>("""
      insert into {access.editable_variants(engineer)} (plant_id, name, options)
      values ({new.plant_id}, {new.name}, {options}::text[])
      on conflict (plant_id, name) do nothing returning id
      """)
      else fail error.conflict("That plant has a variant of that name.", code: "name_taken")
  )
}

fn remove_variant(engineer: Engineer, edit tx: Tx, id: Int) {
  tx.must_change("delete from {access.editable_variants(engineer)} where id = {id}")
}

// Returns them sorted, and without repeats. A misspelled option would silently leave its wires out,
// so each has to be in the master list.
pub fn checked_options(edit tx: Tx, options: [Name]) -> List<Name> {
  whole = access.hold_master_list(edit tx)
  known = Set.of(tx.all<Name>("select name from {access.master_options(whole)}"))
  if options.first_where(option => not known.has(option)) is some(unknown) {
    fail error.with_sentence(
      error.bad_request(code: "unknown_option"),
      `The master list has no option {option}.`,
      [("option", unknown)],
    )
  }

  Set.of(options).keys().sorted()
}
