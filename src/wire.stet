// The types that several modules' requests and replies share.
import error
import json { Json }
import sql { Row }
import unicode
import server/owned

pub type Name = Text where 1 <= it.char_count() <= 200 and not it.is_blank()

// A number or a code that's copied from paper, such as an invoice's. Store and look up its
// `canonical` form, so that two people's copies match.
pub type Reference = Text where it.char_count() <= 64 and not unicode.trim(it).is_empty()

pub fn canonical(reference: Str) -> Text { unicode.trim(reference).upper_ascii() }

expect canonical(" dt-104a ") == "DT-104A"

// Refuses a request that's well formed, but doesn't make sense.
pub fn check(is_fine: Bool, reason: error.Sentence, code: error.Sentence) {
  if not is_fine { fail error.new(422, reason, code) }
}

// The reply to a request that adds a row.
pub data Added is Json, Row { id: Int }

// Reads a list's `after` and `limit` from the query string.
pub type Paging = owned.Wanted<500>
