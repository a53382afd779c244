// The parts of requests and replies that several routes share.
import json { Json }
import sql { Row }
import server/owned

pub type Name = Text where 1 <= it.char_count() <= 100

// A shot's code or a stage's name. It's stored and looked up in lower case, so that two spellings
// can't become two things to pay for.
pub type Code = Text where is_code(it), "must be 1 to 64 ASCII letters, digits, '_', '-' or '.'"

pub fn is_code(text: Str) -> Bool {
  1 <= text.size <= 64
    and text.bytes.all(b => b.is_letter() or b.is_digit() or b is '_' | '-' | '.')
}

// Reads a list's `after` and `limit` from the query string.
pub type Paging = owned.Wanted<100>

pub data Added is Json, Row { id: Int }
