// Restoring a backup under a running server. test/restores.py tries the real pg_restore.
import random
import sql
import server/scenarios { Reply }
import ../drawn
import ../main { with_server }
import ../samples { door, door_with_lengths, example_list }
import ./helpers/by_hand { back_up, by_hand, restore }
import ./helpers/calls {
  add_line, add_plant, add_variant, admin, edit_list, refusal, revised, rows_in, save_master,
  stamped,
}
import ./helpers/sites { full_table, set_up_door }

with main

test "nothing is read or saved until a restore has given a table its index and its stamps" {
  (undo, redo): (sql.Statement, sql.Statement) = each(
    ("drop index master_has_one_row", "create unique index on master ((true))"),
    (
      "drop trigger stamp_revision on draft",
      "create trigger stamp_revision before update on draft for each row execute function stamp_revision()",
    ),
    (
      "drop trigger stamp_revision on master",
      "create trigger stamp_revision before update on master for each row execute function stamp_revision()",
    ),
  )

  with_server(() => {
    ann = set_up_door()
    (table, body) = (ann.get(full_table).body, revised(1, door()))
    by_hand([undo])
    for reply in [ann.get(full_table), ann.get("/lines"), admin().put("/master", body)] {
      expect refusal(reply) == "503 being_loaded"
    }

    by_hand([redo])
    expect ann.get(full_table).body == table and admin().put("/master", body).status() == 200
  })
}

test "after a backup is restored, no table comes from a list that was lost" {
  with_server(() => {
    ann = set_up_door()
    back_up()
    _ = save_master(door_with_lengths(200))
    expect ann.get(full_table).int_at("items.0.length_mm") == 200

    restore()
    expect save_master(door_with_lengths(300)).int_at("revision") == 2
    expect ann.get(full_table).int_at("items.0.length_mm") == 300
  })
}

// ## Saves that were made from a list that was lost

test "a copy of a list that a restore lost can't be saved over another edit" {
  with_server(() => {
    _ = save_master(door())
    back_up()
    _ = edit_list("", list => list.wires[0].length_mm = 410)
    lost = admin().get("/master").body

    restore()
    expect edit_list("", list => list.wires[0].length_mm = 420).int_at("revision") == 2
    expect admin().put("/master", lost).status() == 409
    expect admin().get("/master").int_at("wires.0.length_mm") == 420
  })
}

test "a save has to send both the current revision and its stamp" {
  with_server(() => {
    plant = add_plant("Ghent")
    _ = add_line("North", plant)
    expect admin().put("/master", stamped(0, "another", example_list(400))).status() == 409
    expect admin().put("/master", stamped(0, none, example_list(400))).status() == 200
    _ = add_variant("Base", plant, [])
    first = admin().get("/master").text_at("stamp")
    back_up()

    saved = admin().put("/master", stamped(1, first, example_list(410)))
    lost = saved.text_at("stamp")
    expect saved.int_at("revision") == 2 and lost != first
    other = example_list(1)
    for stale in [
      stamped(2, first, other),
      stamped(1, lost, other),
      stamped(0, none, other),
      stamped(2, "", other),
      stamped(2, "not a stamp", other),
    ] {
      expect refusal(admin().put("/master", stale)) == "409 stale_revision"
    }

    for revision in [1, 2] {
      expect admin().put("/master", stamped(revision, none, other)).status() == 400
    }

    expect admin().get("/master").body == stamped(2, lost, example_list(410))

    restore()
    again = admin().put("/master", stamped(1, first, example_list(420)))
    expect again.int_at("revision") == 2
    expect again.text_at("stamp") != first and again.text_at("stamp") != lost
    expect admin().put("/master", stamped(2, lost, example_list(410))).text_at("code")
      == "stale_revision"
    table = admin().get("/variants/1/lines/1/splices")
    expect rows_in(table) == "X1:W1+W2" and table.int_at("items.0.length_mm") == 920
  })
}

type EditStep = save | take_backup | restore_backup

// `copies` has the list as it read after each save, and the database holds the one at `current`.
// Each save has a length of its own, so saving any other copy would undo an edit.
test "a save is accepted just if it was made from the list that it replaces" (seed: u64) {
  set_time_limit(120s)
  with_server(() => {
    var rng = random.new(seed)
    _ = save_master(door())
    back_up()
    var copies: List<Reply> = [admin().get("/master")]
    var current = 0, backed_up = 0

    // Backups are the rarest, so that most restores lose a save.
    steps: List<EditStep> = [:save, :save, :save, :take_backup, :restore_backup, :restore_backup]
    for _ in 0..20 {
      match drawn.pick(edit rng, steps) {
        :save => {
          expect edit_list("", list => list.wires[0].length_mm = copies.size).status() == 200
          current = copies.size
          copies.push(admin().get("/master"))
          expect copies[current].int_at("wires.0.length_mm") == current
        }
        :take_backup => {
          back_up()
          backed_up = current
        }
        :restore_backup => {
          restore()
          current = backed_up
        }
      }

      for index, stale in copies {
        if index == current { continue }
        expect refusal(admin().put("/master", stale.body)) == "409 stale_revision"
      }

      expect admin().get("/master").body == copies[current].body
    }
  })
}
