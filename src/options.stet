// Changes a variant's options. That goes live at once, so its tables are tried first.
import error
import json { Json }
import server/db { Tx }
import server/http
import server/verbs { Verbs }
import ./access { Caller, Engineer, Revision }
import ./api
import ./harness { MasterList, Name }
import ./impact
import ./master
import ./plants { Line }
import ./variants { Variant }

pub fn add_routes(edit router: http.Router<Caller>) {
  // The body has two lists of options, each of which could fill another request.
  router.with(
    http.Options { max_body: 2 * api.max_body, cpu: 5s, memory: 512 << 20, time_limit: 2m },
    group => group.change_after("PUT /variants/:id/options", try_change, save_change),
  )
}

// `was` has the variant's options as they were read.
data NewOptions is Json { was: List<Name>, options: List<Name> }

// So that there's always room to send them back as `was`, beside any others.
fn check_fits_a_request(options: List<Name>) {
  if json.object().put("options", options).finish().size > api.max_body {
    fail error.new(413, "The options are too large.", code: "too_large")
  }
}

// All that a trial depends on: the variant as it is and as it would be, and its plant's lines.
data Change { master: Revision, before: Variant, after: Variant, lines: List<Line> }

fn read_change(engineer: Engineer, edit tx: Tx, id: Int, new: NewOptions) -> Change {
  options = variants.checked_options(edit tx, new.options)
  before = error.found(tx.find<Variant>(access.editable_variants(engineer).read_only(), id))
  if Set.of(before.options) != Set.of(new.was) {
    fail error.conflict("The variant's options have changed since.", code: "stale_options")
  }

  Change {
    master: master.revision(edit tx),
    before,
    after: Variant { ..before, options },
    lines: tx.all<Line>(
      "select * from {access.editable_lines(engineer)} where plant_id = {before.plant_id} order by id"
    ),
  }
}

fn check_harmless(change: Change, list: MasterList) {
  // No line loses a table that works.
  claim if succeeds and list.is_well_wired() {
    every line in change.lines {
      if impact.outcome(list, change.before, line).fault is none {
        impact.outcome(list, change.after, line).fault is none
      }
    }
  }

  // Nothing else stops a change that's within the limits.
  claim if fails and impact.can_try(list, change.lines.size) {
    list.is_well_wired() and any line in change.lines {
      impact.outcome(list, change.before, line).fault is none
        and impact.outcome(list, change.after, line).fault is not none
    }
  }

  if not impact.can_try(list, change.lines.size) { fail impact.too_much_to_check() }

  // After a bad edit by hand, every table is refused already.
  list.check_wiring() catch _ { return }

  for line in change.lines {
    if impact.outcome(list, change.after, line).fault is not none
        and impact.outcome(list, change.before, line).fault is none {
      fail impact.breaks_tables(change.before.id, line.id)
    }
  }
}

// A change that breaks no table, for as long as `read_change` finds it the same.
data TriedChange { id: Int, new: NewOptions, change: Change }

// Trying the tables can take longer than a transaction may be idle, so it comes first.
fn try_change(
  engineer: Engineer,
  take _key: http.CallKey,
  request: http.Request,
  id: Int,
  new: NewOptions,
) -> TriedChange {
  check_fits_a_request(new.options)
  loop {
    change = engineer.work_in_turn(
      tx => (read_change(engineer, edit tx, id, new), master.load(edit tx)),
      ((change, list)) => request.compute(() => {
        check_harmless(change, list)
        change
      }),
    )

    // The caller has no seal to renew, so a trial that's been overtaken is made again. This read
    // doesn't confirm their account, since the next trial or the change does that.
    if db.snapshot(tx => read_change(engineer, edit tx, id, new)) == change {
      return TriedChange { id, new, change }
    }
  }
}

fn save_change(engineer: Engineer, edit tx: Tx, tried: TriedChange) {
  // The options are only saved by a change that has passed, here or in `try_change`.
  claim if succeeds {
    any read_change(_, _, _, _) returned saved {
      saved == tried.change or any check_harmless(checked, _) returned _ { checked == saved }
    }
  }

  // If it was overtaken in the last moment, the only place left to try it again is here.
  change = read_change(engineer, edit tx, tried.id, tried.new)
  if change != tried.change { check_harmless(change, master.load(edit tx)) }

  tx.must_change("""
    update {access.editable_variants(engineer)} set options = {change.after.options}::text[]
    where id = {tried.id}
    """)
}
