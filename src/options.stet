// Changes a variant's options, which goes live at once.
import error
import json { Json }
import server/db { Tx }
import server/http
import server/verbs { Verbs }
import ./access { Caller, Engineer }
import ./api
import ./harness { Name }
import ./variants { Variant }

pub fn add_routes(edit router: http.Router<Caller>) {
  // The body has two lists of options, each of which could fill another request.
  router.with(http.Options { max_body: 2 * api.max_body }, group => {
    group.change("PUT /variants/:id/options", replace)
  })
}

// `was` has the variant's options as they were read.
data NewOptions is Json { was: List<Name>, options: List<Name> }

fn replace(engineer: Engineer, edit tx: Tx, id: Int, new: NewOptions) {
  check_fits_a_request(new.options)
  options = variants.checked_options(edit tx, new.options)
  variant = error.found(tx.find<Variant>(access.editable_variants(engineer).read_only(), id))
  if Set.of(variant.options) != Set.of(new.was) {
    fail error.conflict("The variant's options have changed since.", code: "stale_options")
  }

  tx.must_change(
    "update {access.editable_variants(engineer)} set options = {options}::text[] where id = {id}"
  )
}

// So that there's always room to send them back as `was`, beside any others.
fn check_fits_a_request(options: List<Name>) {
  if json.object().put("options", options).finish().size > api.max_body {
    fail error.new(413, "The options are too large.", code: "too_large")
  }
}
