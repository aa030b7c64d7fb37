// No reply tells line staff anything of another plant's variants or lines.
import server/access_test { Customer }
import server/scenarios { anonymous }
import server/two_worlds
import ../harness { Condition }
import ../main { with_server }
import ../samples { door, wire }
import ./helpers/calls {
  add_account, add_engineer, add_line, add_line_staff, add_plant, add_variant, admin, save_master,
  with_filter,
}
import ./helpers/sites { full_table, set_up_door, tables_to_try }

with main

test "another plant's variant or line looks as if it didn't exist, even once its table is cached" {
  with_server(() => {
    ann = set_up_door()
    turin = add_plant("Turin")
    (line, variant) = (add_line("North", turin), add_variant("Full", turin, ["mirror"]))
    bo = add_line_staff("bo", turin)
    expect ann.get(full_table).status() == 200
    expect bo.get("/variants/{variant}/lines/{line}/splices").status() == 200

    missing = bo.get("/variants/99/lines/99/splices")
    for path in ["1/lines/1", "1/lines/{line}", "{variant}/lines/1"] {
      refused = bo.get("/variants/{path}/splices")
      expect refused.status() == 404 and refused.body == missing.body
    }

    // An engineer sees both plants, but one's line doesn't build the other's variant.
    expect admin().get(full_table).status() == 200
    expect admin().get("/variants/1/lines/{line}/splices").status() == 404
  })
}

fn with_master_list(scene: fn()) {
  with_server(() => {
    _ = save_master(door())
    scene()
  })
}

fn set_up_plant(name: Str) -> Customer {
  plant = add_plant("{name} plant")
  line = add_line("{name} line", plant)
  variant = add_variant("{name} variant", plant, ["mirror"])
  worker = add_line_staff(name, plant)
  table = "/variants/{variant}/lines/{line}/splices"
  _ = worker.get("{table}?after={worker.get("{table}?limit=1").text_at("next")}")
  _ = worker.get(with_filter("{table}.csv", "gauge > 0") + "&sort=position")
  Customer {
    people: [worker],
    staff: [
      add_account("admin-{name}", `{"name":"Ada","role":"admin"}`),
      add_engineer("eng-{name}"),
    ],
    staff_only: [
      "/accounts/*",
      "/master",
      "/drafts/*",
      "POST /plants",
      "POST /lines",
      "POST /variants",
      "PUT /variants/:id/options",
      "DELETE /variants/:id",
    ],
  }
}

// This finds each route by itself, including any that are added later.
test "each route keeps plants apart" {
  set_time_limit(5m)
  access_test.run(with_master_list, set_up_plant)
}

// In each of these, Ann of Ghent has to be sent the same bytes whichever way things are in Turin.

test "line staff can't tell that another plant has a line or a variant, or has used its table" {
  set_time_limit(5m)
  two_worlds.run(with_server, worlds => {
    ann = set_up_door()
    turin = add_plant("Turin")
    bo = add_line_staff("bo", turin)
    _ = worlds.secretly(owner: bo, outsiders: [ann, anonymous()], () => {
      (line, variant) = (add_line("South", turin), add_variant("Sport", turin, ["mirror"]))
      bo.get("/variants/{variant}/lines/{line}/splices")
    })

    worlds.also_get(["/lines?limit=1", "/variants?limit=2"] + tables_to_try())
  })
}

test "line staff can't tell what the master list says of another plant's line" {
  set_time_limit(5m)
  two_worlds.run(with_server, worlds => {
    ann = set_up_door()
    turin = add_plant("Turin")
    (line, _) = (add_line("South", turin), add_variant("Sport", turin, []))

    // Turin's line gets a wire of its own, or else it loses one and is left with a loose end.
    var with_extra = door(), with_loose_end = door()
    with_extra.wires.push(wire("W6", "S1", "X4", when: Condition { only_lines: [line] }))
    with_loose_end.wires[3].when.except_lines = [line]
    _ = worlds.secretly_either(
      owner: add_line_staff("bo", turin),
      outsiders: [ann, anonymous()],
      () => save_master(with_extra),
      () => save_master(with_loose_end),
    )

    worlds.also_get(tables_to_try())
  })
}
