// Calls the server's routes, and reads their replies. Unless it's given a client, each helper calls
// as the first admin.
import json
import server/scenarios { Reply, TestClient, as_user }
import ../../harness { MasterList }
import ../../main { admin_token }
import ../../splice_table { Row }
import ../../variants

pub fn refusal(reply: Reply) -> Text { "{reply.status()} {reply.text_at("code")}" }

// ## Accounts

pub fn with_token(name: Str, token: Str) -> TestClient {
  as_user(name).with_header("authorization", "Bearer {token}")
}

pub fn admin() -> TestClient { with_token("admin", admin_token) }

pub fn add_account(name: Str, body: Str) -> TestClient {
  id = admin().post("/accounts", body).int_at("id")
  with_token(name, admin().post("/accounts/{id}/token", "").text_at("token"))
}

pub fn add_engineer(name: Str) -> TestClient {
  add_account(name, json.object().put("name", name).put("role", "engineer").finish())
}

pub fn add_line_staff(name: Str, plant: Int) -> TestClient {
  body = json.object().put("name", name).put("role", "line_staff").put("plant_id", plant)
  add_account(name, body.finish())
}

// ## Plants, lines and variants

pub fn named(name: Str) -> Text { json.object().put("name", name).finish() }

pub fn add_plant(name: Str) -> Int { admin().post("/plants", named(name)).int_at("id") }

pub fn post_line(name: Str, plant: Int) -> Reply {
  admin().post("/lines", json.object().put("name", name).put("plant_id", plant).finish())
}

pub fn add_line(name: Str, plant: Int) -> Int { post_line(name, plant).int_at("id") }

pub fn post_variant(name: Str, plant: Int, options: [Text]) -> Reply {
  body = json.object().put("name", name).put("plant_id", plant).put("options", copy options)
  admin().post("/variants", body.finish())
}

pub fn add_variant(name: Str, plant: Int, options: [Text]) -> Int {
  post_variant(name, plant, options).int_at("id")
}

pub fn options_of(variant: Int) -> List<Text> {
  listed = json.decode<List<variants.Variant>>(admin().get("/variants").json_at("items"))
  found = listed.first_where(each => each.id == variant) else panic("there's no such variant")
  found.options.map(option => Text(option))
}

pub fn change_from(was: [Text], options: [Text]) -> Text {
  json.object().put("was", copy was).put("options", copy options).finish()
}

// This sends the right `was`.
pub fn put_options(variant: Int, options: [Text]) -> Reply {
  admin().put("/variants/{variant}/options", change_from(options_of(variant), options))
}

// ## The master list, and a draft's list

// The body of a save, which is also how that list should read back.
pub fn stamped(revision: Int, stamp: Str?, list: MasterList) -> Text {
  member = if stamp is some(text) { `"stamp":` + "{json.quote(text)}," } else { "" }
  `{"revision":` + "{revision}," + member + json.encode(list)[1..].replace(`,"when":{}`, "")
}

// The same with the master list's current stamp, or with none if it's a first save.
pub fn revised(revision: Int, list: MasterList) -> Text {
  if revision == 0 { return stamped(0, none, list) }
  stamped(revision, admin().get("/master").text_at("stamp"), list)
}

// The list that `owner` has, which is a draft's path, or "" for the master list.
pub fn list_of(owner: Str) -> MasterList {
  json.decode<MasterList>(admin().get("{owner}/master").body)
}

pub fn revision_of(owner: Str) -> Int { admin().get("{owner}/master").int_at("revision") }

// Reads that list, changes it and saves it.
pub fn edit_list(owner: Str, change: fn(edit MasterList)) -> Reply {
  read = admin().get("{owner}/master")
  var list = json.decode<MasterList>(read.body)
  change(edit list)
  admin().put("{owner}/master", stamped(read.int_at("revision"), read.text_at("stamp"), list))
}

// Replaces the master list, whatever it has now.
pub fn save_master(list: MasterList) -> Reply { edit_list("", saved => saved = list) }

pub fn lengths_in(list: MasterList) -> Text {
  list.wires.map(each => "{each.name}={each.length_mm}").join(" ")
}

// ## Tables

pub fn with_filter(path: Str, filter: Str) -> Text { "{path}?filter={filter.percent_encode()}" }

// Each row's `from` and `wire`.
pub fn rows_in(page: Reply) -> Text {
  List
    .filled_by(page.int_at("items.size"), i => {
      "{page.text_at("items.{i}.from")}:{page.text_at("items.{i}.wire")}"
    })
    .join(" ")
}

pub fn rows_of(variant: Int) -> Text { rows_in(admin().get("/variants/{variant}/lines/1/splices")) }

pub fn items_in(page: Reply) -> List<Row> { json.decode<List<Row>>(page.json_at("items")) }

// Returns the rows of all the pages, each of which has to be full until the last.
pub fn read_pages(
  client: TestClient,
  path: Str,
  limit: Size,
  revision: Int,
  count: Int,
) -> List<Row> {
  var rows = List<Row>(), after = ""
  loop {
    page = client.get("{path}&limit={limit}&after={after}")
    expect page.int_at("revision") == revision and page.int_at("count") == count
    expect page.int_at("items.size") == min(limit, count - rows.size)
    rows.append(items_in(page))
    expect page.contains(`"next"`) == (rows.size < count)
    if rows.size == count { return rows }
    after = page.text_at("next")
  }
}

// ## Drafts

// Returns its path.
pub fn add_draft(name: Str) -> Text {
  "/drafts/{admin().post("/drafts", named(name)).int_at("id")}"
}

pub fn draft_with(name: Str, change: fn(edit MasterList)) -> Text {
  draft = add_draft(name)
  expect edit_list(draft, change).status() == 200
  draft
}

// Each draft's name and base revision, as in "A@1 B@2".
pub fn drafts_listed() -> Text {
  page = admin().get("/drafts")
  List
    .filled_by(page.int_at("items.size"), i => {
      "{page.text_at("items.{i}.name")}@{page.int_at("items.{i}.base_revision")}"
    })
    .join(" ")
}

pub fn id_of(draft: Str) -> Str { draft.trim_prefix("/drafts/") }

// `from` is JSON.
pub fn named_from(name: Str, from: Str) -> Text { "\{\"name\":{json.quote(name)},\"from\":{from}}" }

pub fn post_copy(name: Str, original: Str) -> Reply {
  admin().post("/drafts", named_from(name, id_of(original)))
}

// Returns its path.
pub fn add_copy(name: Str, original: Str) -> Text {
  made = post_copy(name, original)
  expect made.status() == 201
  "/drafts/{made.int_at("id")}"
}

// ## Impacts and releases

pub fn impact_of(draft: Str) -> Reply { admin().get("{draft}/impact") }

// Each item's variant, line, and rows removed and added, and then its refusals if it has any.
pub fn impact_items(draft: Str) -> List<Text> {
  read = impact_of(draft)
  List.filled_by(read.int_at("items.size"), i => {
    numbers =
      ["variant_id", "line_id", "removed", "added"].map(field => read.json_at("items.{i}.{field}"))
    var item = numbers.join(" ")
    for side in ["before", "after"] {
      refused = read.json_at("items.{i}.{side}")
      if refused != "null" { item.add(" {side} {refused}") }
    }

    item
  })
}

pub fn changes_in(draft: Str, variant: Int, line: Int) -> Reply {
  admin().get("{draft}/variants/{variant}/lines/{line}/changes")
}

pub fn seal_of(draft: Str) -> Text { impact_of(draft).text_at("seal") }

pub fn release_with(draft: Str, seal: Str) -> Reply {
  admin().post("{draft}/release", json.object().put("seal", seal).finish())
}

pub fn release(draft: Str) -> Reply { release_with(draft, seal_of(draft)) }
