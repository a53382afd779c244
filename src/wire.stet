// The parts of requests and replies that several routes share.
import json { Json }
import sql { Row }
import server/http
import server/owned

pub type Name = Text where 1 <= it.char_count() <= 100

// A shot's code or a stage's name. It's stored and looked up in lower case, so that two spellings
// can't become two things to pay for.
pub type Code = Text where is_code(it), "must be 1 to 64 ASCII letters, digits, '_', '-' or '.'"

pub fn is_code(text: Str) -> Bool {
  1 <= text.size <= 64
    and text.bytes.all(b => b.is_letter() or b.is_digit() or b is '_' | '-' | '.')
}

// Reads a list's `after` and `limit` from the query string.
pub type Paging = owned.Wanted<100>

// Reads a body that may be left out. The library would refuse an empty one as bad JSON before the
// handler began. So the handler takes the body twice: as bytes, to see whether there's any, and as
// an `http.Later`, which isn't parsed until it's asked for.
pub fn unless_empty<T: http.Input>(body: http.Body, sent: http.Later<T>) -> T? {
  if body.bytes.trim().is_empty() { none } else { sent.read() }
}

pub data Added is Json, Row { id: Int }
