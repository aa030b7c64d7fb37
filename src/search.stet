// Has the database sort and page a splice table's rows.
import filters
import json
import sql
import server/db_query { Query }
import ./access { User }
import ./lookup { Table }
import ./splice_table { Row }

pub fn query(user: User, table: Table) -> Query {
  sort = filters.parse_sort("x_mm,y_mm")
  db_query.build("rows", filters.everything(), sort, _ => describe(user, table))
}

fn describe(user: User, table: Table) -> db_query.Table {
  // The rows come from the cache, so they're sent with the statement. The database gives none back
  // unless the caller may see their line.
  rows: sql.Rows<Row> = """
    select * from jsonb_to_recordset({json.encode(table.rows)}::jsonb) as derived (
      splice text, x_mm bigint, y_mm bigint, wire text, colour text, gauge numeric,
      length_mm bigint, "from" text, "to" text, to_kind text)
    where {table.line.id} in (select id from {access.visible_lines(user)})
    """

  db_query.table(
    rows,
    fields: [
      db_query.column("splice", :text),
      db_query.column("x_mm", :int),
      db_query.column("y_mm", :int),
      db_query.column("wire", :text),
      db_query.column("colour", :text),
      db_query.column("gauge", :decimal),
      db_query.column("length_mm", :int),
      db_query.column("from", :text),
      db_query.column("to", :text),
      db_query.column("to_kind", :text),
    ],
    rule: filters.everything(),
    // Ties are in this order, which keeps the rows of a splice together.
    key: ["from", "wire"],
  )
}
