// Drawn histories of copies, saves and releases, which are compared with a plain model.
import random { Rng }
import ../drawn
import ../harness { MasterList }
import ../main { with_server }
import ../release_model
import ../samples { wire }
import ./helpers/calls {
  add_copy, add_draft, add_line, add_plant, admin, drafts_listed, edit_list, impact_of, list_of,
  refusal, release, revision_of, save_master,
}

with main

// What the model knows of a draft. `body` is the last that it sent of its list.
data Modelled { path: Text, base: MasterList, body: Text }

fn modelled(path: Str, base: MasterList) -> Modelled {
  Modelled { path, base, body: admin().get("{path}/master").body }
}

fn check_copy(name: Str, original: Modelled) -> Modelled {
  (before, current) = (impact_of(original.path), admin().get("/master").body)
  made = add_copy(name, original.path)
  list = list_of(original.path)
  expect list_of(made) == list and revision_of(made) == 1
  expect drafts_listed().ends_with("{name}@{revision_of("")}")
  expect impact_of(original.path).body == before.body and admin().get("/master").body == current
  modelled(made, release_model.base_of_copy(original.base, list, list_of("")))
}

// With no variants, only a conflict can stop a release. Returns whether it was made.
fn check_released_list(draft: Modelled) -> Bool {
  expected = release_model.released(draft.base, list_of(draft.path), list_of("")) else {
    expect refusal(impact_of(draft.path)) == "409 edit_conflict"
    return false
  }

  expect release(draft.path).status() == 200 and list_of("") == expected
  true
}

fn edit_at_random(edit rng: Rng, owner: Str) {
  saved = edit_list(owner, list => {
    // Two drafts may have removed every wire between them.
    if list.wires.is_empty() { list.wires.push(wire("Only", "X1", "X1")) }
    release_model.draw_edits(edit rng, edit list)
  })

  expect saved.status() == 200
}

test "drafts and their copies are edited, discarded and released apart, as in a plain model" (
  seed: u64,
) {
  set_time_limit(5m)
  with_server(() => {
    var rng = random.new(seed)
    _ = add_line("North", add_plant("Ghent"))
    _ = save_master(drawn.draw_list(edit rng, [1]))
    var known = List<Modelled>()
    for step in 0..20 {
      if known.is_empty() { known.push(modelled(add_draft("New {step}"), list_of(""))) }
      at = rng.below(known.size)
      match rng.below(9) {
        0..=2 => known.push(check_copy("Copy {step}", known[at]))
        3..=4 => {
          edit_at_random(edit rng, known[at].path)
          known[at] = modelled(known[at].path, known[at].base)
        }
        5 => edit_at_random(edit rng, "")
        6 => expect admin().delete(known.remove(at).path).status() == 204
        else => if check_released_list(known[at]) { _ = known.remove(at) }
      }

      for draft in known { expect admin().get("{draft.path}/master").body == draft.body }
    }

    for draft in known { _ = check_released_list(draft) }
  })
}
