// How numbers, tickets, codes and names are compared, and which characters a new one can't have.
import unicode
import ./refusals

// The form to search for. database.stet has the same function in SQL, for names.
pub fn canonical(reference: Str) -> Text { unicode.trim(reference).upper_ascii() }

expect canonical(" dt-104a ") == "DT-104A"

// The form to store. It refuses one that has an invisible character.
pub fn to_record(reference: Str) -> Text {
  check_visible(reference)
  canonical(reference)
}

// A character that can't be seen would make a second copy count as new. This isn't part of the
// types, since a search has to find older records that have one.
pub fn check_visible(text: Str) {
  refusals.check(
    not unicode.trim(text).chars.any(is_invisible),
    "A number, a ticket, a code or a name has an invisible character. Type it in by hand.",
    "invisible_character",
  )
}

fn is_invisible(char: Char) -> Bool {
  unicode.category(char) is :control | :format or unicode.is_default_ignorable(char)
}
