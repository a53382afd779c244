// Postgres plans a statement from statistics that lag behind the tables. So it may take a new
// vendor's or sequence's rows to be just one, and join two tables by reading the whole of one for
// each row of the other.
//
// The lists don't leave it that choice. Each picks rows from one table, and looks up what goes
// with each row by its key, in a subquery. A lateral one ends with `offset 0`, which stops Postgres
// from turning it back into a join.
import server/db { Tx }

// Call this before a statement that makes many lookups, or each may scan a table that Postgres
// remembers as small. A scan that can't be avoided then looks costly enough to compile, so this
// turns that off too. Both last until the transaction ends.
pub fn use_indexes(edit tx: Tx) {
  _ = tx.raw_rows(
    "select set_config('enable_seqscan', 'off', true), set_config('jit', 'off', true)"
  )
}
