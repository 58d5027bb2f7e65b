// The types that several modules' requests and replies share.
import json { Json }
import sql { Row }
import time { Date }
import unicode
import server/owned

// Postgres can't store a zero byte, so text with one is malformed.
pub type Name = Text where 1 <= it.char_count() <= 200 and not it.is_blank() and not it.has(0)

// A number or a code that's copied from paper, such as an invoice's. Store it by
// `spelling.to_record` and look it up by `spelling.canonical`, so that two people's copies match.
pub type Reference = Text
  where it.char_count() <= 64 and not unicode.trim(it).is_empty() and not it.has(0)

// A year such as 0027 is a typing mistake, and would put a record ahead of all the others.
pub type Day = Date where 2000 <= it.year <= 2999, "must be in the years 2000 to 2999"

// The reply to a request that adds a row.
pub data Added is Json, Row { id: Int }

// Reads a list's `after` and `limit` from the query string.
pub type Paging = owned.Wanted<500>

// A list that's sent whole.
pub data Items<T> { items: List<T> }
pub Items<T: Json> is Json
