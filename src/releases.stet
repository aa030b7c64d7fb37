// Shows what a draft would do to the tables, and releases it.
import codec
import error
import format
import json { Json }
import sha256
import server/db { Tx }
import server/http
import server/row
import server/verbs { Verbs }
import ./access { Caller, Engineer, Revision }
import ./drafts
import ./edits { Obstacle }
import ./harness { MasterList }
import ./impact { Changes, Item, Proposal }
import ./master { Revised }
import ./plants { Line }
import ./variants { Variant }

pub fn add_routes(edit router: http.Router<Caller>) {
  // These hold four lists at once, and may wait for a turn before they begin.
  router.with(http.Options { cpu: 5s, memory: 1 << 30, time_limit: 2m }, group => {
    group.read("GET /drafts/:id/impact", show_impact)
    group.read("GET /drafts/:id/variants/:variant/lines/:line/changes", show_changes)
    group.change_after("POST /drafts/:id/release", try_release, release)
  })
}

// ## What an impact depends on

// Each stamp is random, and stands for one list. So two impacts with the same basis are the same.
data ImpactBasis { draft: Revision, master: Revision, variants: List<Variant>, lines: List<Line> }

// Of all the variants together, which are held in memory.
const max_options = 2_000_000

// Fails with 404 if there's no such draft.
fn read_basis(engineer: Engineer, edit tx: Tx, id: Int) -> ImpactBasis {
  draft = drafts.revision(engineer, edit tx, id)
  every_variant = access.editable_variants(engineer)
  options =
    row.required(tx.one<Int>("select coalesce(sum(cardinality(options)), 0) from {every_variant}"))
  if options > max_options { fail impact.too_much_to_check() }

  ImpactBasis {
    draft,
    master: master.revision(edit tx),
    variants: tx.all<Variant>("select * from {every_variant} order by id"),
    lines: tx.all<Line>("select * from {access.editable_lines(engineer)} order by id"),
  }
}

// The text is spelled out, since a seal from the last build has to match. It calls a revision's
// number `number`, as no reply does.
fn ImpactBasis.seal(self) -> Text {
  sealed = json
    .object()
    .object("draft", json.object().put("number", @draft.number).put("stamp", @draft.stamp))
    .object("master", json.object().put("number", @master.number).put("stamp", @master.stamp))
    .put("variants", @variants)
    .put("lines", @lines)
  codec.hex(sha256.sha256(sealed.finish()))
}

// Returns what the draft would release, or fails as a save of that would.
fn propose(basis: ImpactBasis, lists: drafts.Lists) -> Proposal {
  next = edits.apply(
    lists.draft.base_list(),
    lists.draft.edited_list(),
    lists.current,
  ) catch Obstacle(obstacle) {
    fail obstacle_error(obstacle)
  }

  master.check_list(next, basis.lines.map(line => line.id))
  master.check_keeps_options(next, basis.variants.flat_map(variant => copy variant.options))
  master.check_stored(lists.current)
  Proposal.new(lists.current, next)
}

fn obstacle_error(obstacle: Obstacle) -> error.Error {
  match obstacle {
    :conflict(kind, name) => error.with_sentence(
      error.conflict(code: "edit_conflict"),
      `The draft and the master list have both changed the {kind} {name}.`,
      [("kind", kind.name), ("name", name)],
    )
    :too_many(kind) =>
      error.with_field(error.bad_request("can't have more than 10,000 items"), "{kind.name}s")
  }
}

// ## Impact

data Impact is Json { tables: Int, seal: Text, items: List<Item> }

fn show_impact(engineer: Engineer, request: http.Request, id: Int) -> Impact {
  engineer.work_in_turn(
    tx => (read_basis(engineer, edit tx, id), drafts.load_lists(engineer, edit tx, id)),
    ((basis, lists)) => request.compute(() => impact_of(basis, propose(basis, lists))),
  )
}

fn impact_of(basis: ImpactBasis, proposal: Proposal) -> Impact {
  tables = impact.count_tables(basis.variants, basis.lines)
  if not proposal.can_try(tables) { fail impact.too_much_to_check() }
  Impact { tables, seal: basis.seal(), items: proposal.items(basis.variants, basis.lines) }
}

fn show_changes(
  engineer: Engineer,
  request: http.Request,
  id: Int,
  variant: Int,
  line: Int,
) -> Changes {
  engineer.work_in_turn(
    tx => (read_basis(engineer, edit tx, id), drafts.load_lists(engineer, edit tx, id)),
    ((basis, lists)) => request.compute(() => changes_of(basis, lists, variant, line)),
  )
}

fn changes_of(basis: ImpactBasis, lists: drafts.Lists, variant_id: Int, line_id: Int) -> Changes {
  variant = error.found(basis.variants.first_where(each => each.id == variant_id))
  line =
    error.found(basis.lines.first_where(each => each.id == line_id and variant.is_built_on(each)))
  propose(basis, lists).changes(variant, line)
}

// ## Release

data Sealed is Json { seal: Text }

// A list that breaks no table, for as long as the draft's basis has this seal.
data TriedRelease { draft_id: Int, seal: Text, list: MasterList }

// Trying the tables can take longer than a transaction may be idle, so it comes first.
fn try_release(
  engineer: Engineer,
  take _key: http.CallKey,
  request: http.Request,
  id: Int,
  sent: Sealed,
) -> TriedRelease {
  list = engineer.work_in_turn(
    tx => (
      sealed_basis(engineer, edit tx, id, sent.seal),
      drafts.load_lists(engineer, edit tx, id),
    ),
    ((basis, lists)) => request.compute(() => harmless_list(basis, lists)),
  )

  TriedRelease { draft_id: id, seal: sent.seal, list }
}

fn sealed_basis(engineer: Engineer, edit tx: Tx, id: Int, seal: Str) -> ImpactBasis {
  basis = read_basis(engineer, edit tx, id)
  if basis.seal() != seal {
    fail error.conflict(
      "That isn't the seal of this draft's impact as it is now.",
      code: "stale_impact",
    )
  }

  basis
}

fn harmless_list(basis: ImpactBasis, lists: drafts.Lists) -> MasterList {
  // No line loses a table that works.
  claim if succeeds {
    lists.current.is_well_wired()
      and result.is_well_wired()
      and every variant in basis.variants, line in basis.lines {
        if line.plant_id == variant.plant_id
            and impact.outcome(lists.current, variant, line).fault is none {
          impact.outcome(result, variant, line).fault is none
        }
      }
  }

  proposal = propose(basis, lists)
  items = impact_of(basis, proposal).items
  if items.first_where(item => item.before is none and item.after is not none) is some(broken) {
    fail impact.breaks_tables(broken.variant_id, broken.line_id)
  }

  proposal.next
}

fn release(engineer: Engineer, edit tx: Tx, tried: TriedRelease) -> Revision {
  // Only the list that was tried is saved, and only over the revision that has the same seal.
  claim before master.save(_, _, edited) {
    identical(edited.list.value, tried.list) and any read_basis(_, _, id) returned basis {
      id == tried.draft_id
        and basis.seal() == tried.seal
        and edited.revision == basis.master.number
        and edited.stamp == some(basis.master.stamp)
    }
  }

  // Anything may have changed while the tables were tried.
  current = sealed_basis(engineer, edit tx, tried.draft_id, tried.seal).master
  drafts.remove(engineer, edit tx, tried.draft_id)
  master.save(engineer, edit tx, Revised {
    revision: current.number,
    stamp: current.stamp,
    list: format.Flat(tried.list),
  })
}
