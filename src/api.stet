// What several routes take or return.
import json { Json }
import sql { Row }
import server/owned

// What people call a plant, a line, a variant or an account.
pub type Title = Text
  where 1 <= it.char_count() <= 100 and not it.is_blank(), "must have 1 to 100 characters"

pub data Added is Json, Row { id: Int }

// A list's `after` and `limit`, from the query string.
pub type Paging = owned.Wanted<500>
