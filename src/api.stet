// What several routes take or return.
import error
import json { Json }
import sql { Row }
import server/http
import server/owned

// Of a request, unless its route says otherwise.
pub const max_body = 65_536

// What people call a plant, a line, a variant, an account or a draft.
pub type Title = Text
  where 1 <= it.char_count() <= 100 and not it.is_blank(), "must have 1 to 100 characters"

pub data Added is Json, Row { id: Int }

// A list's `after` and `limit`, from the query string.
pub type Paging = owned.Wanted<100>

// Like the library's reply to a failure, but it can name the wire or the splice that's at fault.
pub fn render_error(request: http.Request, e: error.Error) -> http.Response {
  (sentence, values) = e.sentence() else return http.json_errors(request, e)
  var message = copy sentence
  for (name, value) in values { message = message.replace("\{{name}}", value) }
  http.json(e.status, json.object().put("error", message).put("code", e.client_code()).finish())
}
