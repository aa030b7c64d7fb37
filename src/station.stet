// The routes that line staff use at a station.
import json { Json }
import server/db { Tx }
import server/http
import server/owned
import server/row
import server/sheets
import server/verbs { Verbs }
import ./access { User }
import ./lookup
import ./search { Search }
import ./sheet
import ./splice_table { Row }

pub fn add_routes(edit router: http.Router<Text>) {
  router.with(http.Options { cpu: 5s }, group => {
    group.query("GET /variants/:variant/lines/:line/splices", show_page)
    group.query("GET /variants/:variant/lines/:line/splices.csv", send_sheet)
  })
}

// `count` is of the rows on all pages.
data TablePage is Json { revision: Int, count: Int, items: List<Row>, next: Text? }

fn show_page(
  user: User,
  edit tx: Tx,
  variant: Int,
  line: Int,
  wanted: Search,
  paging: owned.Wanted<500>,
) -> TablePage {
  table = lookup.find(user, edit tx, variant, line)
  query = wanted.query(user, table)
  count = row.required(tx.one<Int>(query.select_count()))
  page = query.page_in<Row>(edit tx, paging.page())
  TablePage { revision: table.revision.number, count, items: page.items, next: page.next }
}

// A sheet has every row that passes the filter, and no pages.
fn send_sheet(user: User, edit tx: Tx, variant: Int, line: Int, wanted: Search) -> http.Response {
  table = lookup.find(user, edit tx, variant, line)
  rows = tx.all<Row>(wanted.query(user, table).select<Row>())
  sheets.download(
    "splices-variant-{variant}-line-{line}-revision-{table.revision.number}.csv",
    sheet.write(table, wanted.filter, rows),
  )
}
