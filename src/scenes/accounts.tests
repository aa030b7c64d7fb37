// Accounts, their roles and their tokens.
import tasks
import server/scenarios { Reply, TestClient, fill_in_path, served_routes }
import ../main { with_server }
import ./helpers/calls { add_account, add_engineer, add_line_staff, add_plant, admin, with_token }
import ./helpers/sites { full_table, set_up_door }

with main

test "line staff need a plant that exists, and nobody else has one" {
  with_server(() => {
    _ = add_plant("Ghent")
    for body in [
      `{"name":"ann","role":"line_staff"}`,
      `{"name":"ann","role":"line_staff","plant_id":2}`,
      `{"name":"eve","role":"engineer","plant_id":1}`,
    ] {
      expect admin().post("/accounts", body).status() == 400
    }

    expect admin().get("/accounts").int_at("items.size") == 0
  })
}

test "only admins manage accounts, and a token ends when it's replaced or its account is removed" {
  with_server(() => {
    (eve, ann) = (add_engineer("eve"), add_line_staff("ann", add_plant("Ghent")))
    for client in [eve, ann] {
      expect client.get("/accounts").status() == 403
      expect client.post("/accounts", `{"name":"mal","role":"admin"}`).status() == 403
      expect client.post("/accounts/1/token", "").status() == 403
      expect client.delete("/accounts/1").status() == 403
    }

    expect admin().get("/accounts").text_at("items.1.role") == "line_staff"
    expect admin().post("/accounts/1/token", "").status() == 201
    expect admin().delete("/accounts/2").status() == 204
    expect eve.get("/plants").status() == 401 and ann.get("/plants").status() == 401
  })
}

// ## Tokens that end during a request

// Calls `meanwhile` halfway through a request's body. If that took much longer, the library would
// sign the client in again.
fn send_slowly(
  client: TestClient,
  method: Str,
  path: Str,
  meanwhile: concurrent fn() -> Reply,
) -> Reply {
  replies = tasks.map_index(2, i => {
    if i == 0 {
      return client.with_slow_body(2s).call(method, path, `{"padding":"to be slow"}`)
    }

    _ = tasks.sleep(1s)
    meanwhile()
  })

  expect replies[1].status() < 300
  replies[0]
}

test "an admin who is removed during a request isn't given another admin's token" {
  with_server(() => {
    mal = add_account("mal", `{"name":"Mal","role":"admin"}`)
    ada = add_account("ada", `{"name":"Ada","role":"admin"}`)
    reply = send_slowly(mal, "POST", "/accounts/2/token", () => ada.delete("/accounts/1"))
    expect reply.status() == 401
    expect ada.get("/accounts").status() == 200
  })
}

// This finds each route too. An admin may use them all, and line staff are let in another way.
test "no route serves a request whose token ends before its body has come" {
  set_time_limit(120s)
  is_removed = each(true, false)
  with_server(() => {
    ann = set_up_door()
    var callers = List<(TestClient, Int, Text, Text)>()
    for (method, pattern) in served_routes() {
      if pattern == "/healthz" { continue }
      id = admin().post("/accounts", `{"name":"Mal","role":"admin"}`).int_at("id")
      mal = with_token("mal", admin().post("/accounts/{id}/token", "").text_at("token"))
      callers.push((mal, id, method, fill_in_path(pattern, ["1"])[0]))
    }

    expect callers.size > 10
    callers.push((ann, 1, "GET", full_table))
    for (client, id, method, path) in callers {
      reply = send_slowly(client, method, path, () => {
        if is_removed { return admin().delete("/accounts/{id}") }
        admin().post("/accounts/{id}/token", "")
      })

      expect reply.status() == 401
    }
  })
}
