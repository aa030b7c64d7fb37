// Plants, their lines and their variants.
import tasks
import server/scenarios { anonymous }
import ../harness { MasterList }
import ../main { with_server }
import ../samples { door }
import ./helpers/calls {
  add_engineer, add_line, add_line_staff, add_plant, add_variant, admin, change_from, named,
  options_of, post_line, post_variant, put_options, refusal, revised, save_master,
}

with main

test "a plant needs a name of its own" {
  with_server(() => {
    expect admin().post("/plants", named("Ghent")).status() == 201
    expect admin().post("/plants", named("Ghent")).text_at("code") == "name_taken"
    expect admin().post("/plants", named(" ")).status() == 400
    expect anonymous().post("/plants", named("Turin")).status() == 401
  })
}

test "line staff see their own plant, and engineers all of them" {
  with_server(() => {
    (_, turin) = (add_plant("Ghent"), add_plant("Turin"))
    ann = add_line_staff("ann", turin)
    expect ann.get("/plants").json_at("items") == `[{"id":2,"name":"Turin"}]`
    expect ann.post("/plants", named("Graz")).status() == 403
    expect add_engineer("eve").get("/plants").int_at("items.size") == 2
  })
}

test "a line belongs to one plant, whose staff alone see it" {
  with_server(() => {
    (ghent, turin) = (add_plant("Ghent"), add_plant("Turin"))
    _ = (add_line("North", ghent), add_line("North", turin))
    expect post_line("North", turin).text_at("code") == "name_taken"
    expect post_line("South", 9).status() == 400

    ann = add_line_staff("ann", turin)
    expect ann.get("/lines").json_at("items") == `[{"id":2,"plant_id":2,"name":"North"}]`
    expect ann.post("/lines", `{"name":"South","plant_id":2}`).status() == 403
    expect admin().get("/lines").int_at("items.size") == 2
  })
}

test "a variant belongs to one plant, whose staff alone see it" {
  with_server(() => {
    _ = save_master(door())
    (ghent, turin) = (add_plant("Ghent"), add_plant("Turin"))
    _ = add_variant("Base", ghent, [])
    _ = add_variant("Base", turin, ["mirror", "central_lock", "mirror"])
    expect post_variant("Base", turin, []).text_at("code") == "name_taken"
    expect post_variant("Sport", 9, []).status() == 400

    ann = add_line_staff("ann", turin)
    expect ann.get("/variants").json_at("items")
      == `[{"id":2,"plant_id":2,"name":"Base","options":["central_lock","mirror"]}]`
    expect ann.put("/variants/2/options", change_from(options_of(2), [])).status() == 403
    expect ann.delete("/variants/2").status() == 403
    expect admin().delete("/variants/2").status() == 204
    expect ann.get("/variants").int_at("items.size") == 0
  })
}

fn door_with_unused_option() -> MasterList {
  var list = door()
  list.options.push("heater")
  list
}

test "a variant only has options that the master list has" {
  with_server(() => {
    _ = save_master(door_with_unused_option())
    plant = add_plant("Ghent")
    expect post_variant("Base", plant, ["miror"]).text_at("code") == "unknown_option"

    base = add_variant("Base", plant, ["heater"])
    expect refusal(put_options(base, ["miror"])) == "400 unknown_option"
    expect save_master(door()).text_at("error") == "A variant still has the option heater."
    expect put_options(base, ["mirror"]).status() == 204
    expect save_master(door()).int_at("revision") == 2
  })
}

test "an option can't be dropped and given to a variant at the same time" {
  with_server(() => {
    _ = save_master(door_with_unused_option())
    plant = add_plant("Ghent")
    without_heater = revised(1, door())
    statuses = tasks.map_index(2, i => {
      if i == 0 { return admin().put("/master", without_heater).status() }
      post_variant("Warm", plant, ["heater"]).status()
    })

    expect statuses == [200, 400] or statuses == [409, 201]
  })
}
