// These tests run the real server beside an empty database, on a simulated network and clock.
import json
import keys { FakeKeys }
import server/db { Schema }
import server/scenarios { Reply, TestClient, anonymous, as_user }
import server/test_db

with scenarios

const admin_token: Str = "the admin's token for tests"

// The test database accepts any client, so its password is empty.
with Keys, KeyChecks =
  FakeKeys.with_keys([("DATABASE_URL", "".bytes), ("ADMIN_TOKEN", admin_token.bytes)])

fn with_server(scene: fn()) { test_db.run(main, database.Migrations.steps, scene) }

fn with_token(name: Str, token: Str) -> TestClient {
  as_user(name).with_header("authorization", "Bearer {token}")
}

fn admin() -> TestClient { with_token("admin", admin_token) }

fn named(name: Str) -> Text { json.object().put("name", name).finish() }

fn add_plant(name: Str) -> Int { admin().post("/plants", named(name)).int_at("id") }

fn add_account(name: Str, body: Str) -> TestClient {
  id = admin().post("/accounts", body).int_at("id")
  with_token(name, admin().post("/accounts/{id}/token", "").text_at("token"))
}

fn add_engineer(name: Str) -> TestClient {
  add_account(name, json.object().put("name", name).put("role", "engineer").finish())
}

fn add_line_staff(name: Str, plant: Int) -> TestClient {
  body = json.object().put("name", name).put("role", "line_staff").put("plant_id", plant)
  add_account(name, body.finish())
}

fn post_line(name: Str, plant: Int) -> Reply {
  admin().post("/lines", json.object().put("name", name).put("plant_id", plant).finish())
}

fn add_line(name: Str, plant: Int) -> Int { post_line(name, plant).int_at("id") }

// ## Plants, accounts and lines

test "a plant needs a name of its own" {
  with_server(() => {
    expect admin().post("/plants", named("Ghent")).status() == 201
    expect admin().post("/plants", named("Ghent")).text_at("code") == "name_taken"
    expect admin().post("/plants", named(" ")).status() == 400
    expect anonymous().post("/plants", named("Turin")).status() == 401
  })
}

test "line staff see their own plant, and engineers all of them" {
  with_server(() => {
    (_, turin) = (add_plant("Ghent"), add_plant("Turin"))
    ann = add_line_staff("ann", turin)
    expect ann.get("/plants").json_at("items") == `[{"id":2,"name":"Turin"}]`
    expect ann.post("/plants", named("Graz")).status() == 403
    expect add_engineer("eve").get("/plants").int_at("items.size") == 2
  })
}

test "line staff need a plant that exists, and nobody else has one" {
  with_server(() => {
    _ = add_plant("Ghent")
    for body in [
      `{"name":"ann","role":"line_staff"}`,
      `{"name":"ann","role":"line_staff","plant_id":2}`,
      `{"name":"eve","role":"engineer","plant_id":1}`,
    ] {
      expect admin().post("/accounts", body).status() == 400
    }

    expect admin().get("/accounts").int_at("items.size") == 0
  })
}

test "only admins manage accounts, and a token ends when it's replaced or its account is removed" {
  with_server(() => {
    (eve, ann) = (add_engineer("eve"), add_line_staff("ann", add_plant("Ghent")))
    for client in [eve, ann] {
      expect client.get("/accounts").status() == 403
      expect client.post("/accounts", `{"name":"mal","role":"admin"}`).status() == 403
      expect client.post("/accounts/1/token", "").status() == 403
      expect client.delete("/accounts/1").status() == 403
    }

    expect admin().get("/accounts").text_at("items.1.role") == "line_staff"
    expect admin().post("/accounts/1/token", "").status() == 201
    expect admin().delete("/accounts/2").status() == 204
    expect eve.get("/plants").status() == 401 and ann.get("/plants").status() == 401
  })
}

test "a line belongs to one plant, whose staff alone see it" {
  with_server(() => {
    (ghent, turin) = (add_plant("Ghent"), add_plant("Turin"))
    _ = (add_line("North", ghent), add_line("North", turin))
    expect post_line("North", turin).text_at("code") == "name_taken"
    expect post_line("South", 9).status() == 400

    ann = add_line_staff("ann", turin)
    expect ann.get("/lines").json_at("items") == `[{"id":2,"plant_id":2,"name":"North"}]`
    expect ann.post("/lines", `{"name":"South","plant_id":2}`).status() == 403
    expect admin().get("/lines").int_at("items.size") == 2
  })
}
