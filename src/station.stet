// The routes that line staff use at a station.
import codec
import error
import json { Json }
import sha256
import unicode
import server/db { PageRequest }
import server/http
import server/owned
import server/row
import server/sheets
import server/verbs { Verbs }
import ./access { Caller, User }
import ./lookup
import ./search { Search }
import ./sheet
import ./splice_table { Row }

pub fn add_routes(edit router: http.Router<Caller>) {
  // A master list that's full of short option names needs more than the usual memory to merge.
  router.with(http.Options { cpu: 5s, memory: 512 << 20 }, group => {
    group.read("GET /variants/:variant/lines/:line/splices", show_page)
    group.read("GET /variants/:variant/lines/:line/splices.csv", send_sheet)
  })
}

// `count` is of the rows on all pages.
data TablePage is Json { revision: Int, count: Int, items: List<Row>, next: Text? }

fn show_page(
  user: User,
  variant: Int,
  line: Int,
  wanted: Search,
  paging: owned.Wanted<500>,
) -> TablePage {
  user.read_in_turn(tx => {
    table = lookup.find(user, edit tx, variant, line)
    digest = digest_of(table.rows)
    request = page_within(digest, paging.page())

    query = wanted.query(user, table)
    count = row.required(tx.one<Int>(query.select_count()))
    page = query.page_in<Row>(edit tx, request)
    next = page.next.map(place => "{digest}.{place}")
    TablePage { revision: table.revision.number, count, items: page.items, next }
  })
}

// A page's `next` begins with this. It goes by the rows, so an edit that leaves them as they were
// doesn't interrupt a reader. A build that folds colours by other rules may sort them differently.
fn digest_of(rows: List<Row>) -> Text {
  codec.hex(sha256.sha256(unicode.version + json.encode(rows))[..16])
}

// Takes the digest off `after`, and fails unless it's that of the table as it is now.
fn page_within(digest: Str, asked: PageRequest) -> PageRequest {
  after = asked.after else return asked
  (begun, some(place)) = after.cut('.')
    else fail error.bad_request("after has to be the value of next from an earlier page")

  if begun != digest {
    fail error.conflict(
      "The table has changed. Start again at its first page.",
      code: "table_changed",
    )
  }

  PageRequest { ..asked, after: place }
}

// A sheet has every row that passes the filter, and no pages.
fn send_sheet(user: User, variant: Int, line: Int, wanted: Search) -> http.Response {
  (table, rows) = user.read_in_turn(tx => {
    found = lookup.find(user, edit tx, variant, line)
    passed = tx.all<Row>(wanted.query(user, found).select<Row>())
    (found, passed)
  })

  sheets.download(
    "splices-variant-{variant}-line-{line}-revision-{table.revision.number}.csv",
    sheet.write(table, wanted.filter, rows),
  )
}
