// The checks and refusals that several routes share.
import error
import time { Date }

// Refuses a request that's well formed, but doesn't make sense.
pub fn check(is_fine: Bool, reason: error.Sentence, code: error.Sentence) {
  if not is_fine { fail error.new(422, reason, code) }
}

pub fn check_distinct<K: Key + Copy + Owned>(keys: [K]) {
  check(Set.of(keys).size == keys.size, "Something is listed twice.", "listed_twice")
}

pub fn check_has_lines(count: Int) { check(count > 0, "It needs at least one line.", "no_lines") }

// Takes what identifies each of a document's lines.
pub fn check_lines<K: Key + Copy + Owned>(keys: [K]) {
  check_has_lines(keys.size)
  check_distinct(keys)
}

// The server doesn't know the district's time zone, so a day counts once it has begun anywhere.
pub fn check_has_begun(day: Date) {
  check(day <= time.date(Clock.now() + 14h), "That day is in the future.", "future_day")
}

pub fn already_recorded() -> error.Error {
  error.conflict("That number has been recorded already.", code: "already_recorded")
}
