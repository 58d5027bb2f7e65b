// The types that several modules' requests and replies share.
import error
import json { Json }
import sql { Row }
import time { Date }
import unicode
import server/owned

// Postgres can't store a zero byte, so text with one is malformed.
pub type Name = Text where 1 <= it.char_count() <= 200 and not it.is_blank() and not it.has(0)

// A number or a code that's copied from paper, such as an invoice's. Store its `to_record` form and
// look up its `canonical` one, so that two people's copies match.
pub type Reference = Text
  where it.char_count() <= 64 and not unicode.trim(it).is_empty() and not it.has(0)

pub fn canonical(reference: Str) -> Text { unicode.trim(reference).upper_ascii() }

expect canonical(" dt-104a ") == "DT-104A"

pub fn to_record(reference: Str) -> Text {
  check_visible(reference)
  canonical(reference)
}

// A character that can't be seen would make a second copy count as new. This isn't part of the
// types, since a search has to find older records that have one.
pub fn check_visible(text: Str) {
  check(
    not unicode.trim(text).chars.any(is_invisible),
    "A number, a ticket, a code or a name has an invisible character. Type it in by hand.",
    "invisible_character",
  )
}

fn is_invisible(char: Char) -> Bool {
  unicode.category(char) is :control | :format or unicode.is_default_ignorable(char)
}

// A year such as 0027 is a typing mistake, and would put a record ahead of all the others.
pub type Day = Date where 2000 <= it.year <= 2999, "must be in the years 2000 to 2999"

// Refuses a request that's well formed, but doesn't make sense.
pub fn check(is_fine: Bool, reason: error.Sentence, code: error.Sentence) {
  if not is_fine { fail error.new(422, reason, code) }
}

pub fn check_distinct<K: Key + Copy + Owned>(keys: [K]) {
  check(Set.of(keys).size == keys.size, "Something is listed twice.", "listed_twice")
}

pub fn check_has_lines(count: Int) { check(count > 0, "It needs at least one line.", "no_lines") }

// Takes what identifies each of a document's lines.
pub fn check_lines<K: Key + Copy + Owned>(keys: [K]) {
  check_has_lines(keys.size)
  check_distinct(keys)
}

// The server doesn't know the district's time zone, so a day counts once it has begun anywhere.
pub fn check_has_begun(day: Date) {
  check(day <= time.date(Clock.now() + 14h), "That day is in the future.", "future_day")
}

pub fn already_recorded() -> error.Error {
  error.conflict("That number has been recorded already.", code: "already_recorded")
}

// The reply to a request that adds a row.
pub data Added is Json, Row { id: Int }

// Reads a list's `after` and `limit` from the query string.
pub type Paging = owned.Wanted<500>

// A list that's sent whole.
pub data Items<T> { items: List<T> }
pub Items<T: Json> is Json
