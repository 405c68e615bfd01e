// The values that several routes read and write.
import json { Json }
import sql { Row }

// A distance in kilometers, exact to the meter.
pub type Km = Decimal(3)

// A part only goes in a position of its own kind.
pub type Kind = motor | brake | wheel
pub Kind is Json
pub Kind is Row

const label_characters =
  ascii_set_where(c => c is 'a'..='z' | 'A'..='Z' | '0'..='9' | '-' | '_' | '.')

// With no spaces and only ASCII, two names that look alike can only differ by case, which the
// database ignores. A path can't hold a name such as "..", so the first character is limited too.
fn is_label(text: Str) -> Bool {
  first = text.bytes.first() else return false
  (first.is_letter() or first.is_digit())
    and text.size <= 64
    and text.bytes.all(c => label_characters.has(c))
}

// A tram's number, or a position's name.
pub type Label = Text
  where is_label(it), "must be 1 to 64 letters, digits, or - _ . after the first"

// Makers' serials often have slashes too. In a path, those are sent as %2F.
pub type Serial = Text
  where is_label(it.replace("/", "-")),
    "must be 1 to 64 letters, digits, or - _ . / after the first"

// Why a record was corrected.
pub type Reason = Text
  where not it.is_blank() and it.char_count() <= 1000, "must say why, in at most 1000 characters"

expect is_label("4012") and is_label("Bogie-1.left")
expect not is_label("") and not is_label("..") and not is_label("4012 ") and not is_label("a/b")
