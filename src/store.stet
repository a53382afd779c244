// The one path by which a stage's work is changed in the database.
import error
import server/db { Tx }
import server/db_group
import ./access { Party }
import ./actions { Action, Refusal }
import ./pricing { Terms }
import ./rules
import ./work { Work }

fn tables_of(edit work: Work, edit tables: db_group.Tables) {
  tables.required_row("stage (id)", edit work.stage)
  tables.rows("version (stage_id, number)", edit work.versions)
  tables.rows("round (stage_id, number)", edit work.rounds)
  tables.rows("note (stage_id, number)", edit work.notes)
  tables.row("invoice (stage_id)", edit work.invoice)
  tables.row("payment (stage_id)", edit work.payment)
}

// Loading a stage replaces these.
const placeholder_terms = Terms {
  price_cents: 0,
  included_rounds: 0,
  extra_round_cents: 0,
  cancel_percent_before_delivery: 0,
  cancel_percent_after_delivery: 0,
}

// Locks the stage, applies the action, and returns the work as it's now stored. A stage that the
// caller can't see gets 404.
pub fn act(edit tx: Tx, party: Party, stage_id: Int, action: Action) -> Work {
  access.check_stage(party, edit tx, stage_id)
  (key, actor) = (db_group.key(["{stage_id}"]), party.actor())
  (_, saved) = db_group.update(
    edit tx,
    key,
    Work(placeholder_terms),
    tables_of,
    rules.is_valid,
    work => {
      actions.apply(edit work, actor, action) catch refusal { fail explain(refusal) }
    },
  )

  saved
}

fn explain(refusal: Refusal) -> error.Error {
  match refusal {
    :wrong_role => error.forbidden()
    :too_many_versions =>
      error.conflict("The stage can't hold more versions.", code: "too_many_versions")
    :too_many_notes => error.conflict("The stage can't hold more notes.", code: "too_many_notes")
    :not_latest_version =>
      error.conflict("That isn't the latest version.", code: "not_latest_version")
    :not_last_accepted => error.conflict(
      "Only the version that was last accepted can be accepted instead of a later one.",
      code: "not_last_accepted",
    )
    :no_such_note => error.not_found("The stage has no such note.")
    :note_not_open => error.conflict("Only an open note can be answered.", code: "note_not_open")
    :not_approved => error.conflict(
      "A producer has to approve the change order before that note is answered.",
      code: "not_approved",
    )
    :note_not_answered =>
      error.conflict("The note isn't waiting for a supervisor.", code: "note_not_answered")
    :note_settled => error.conflict("The note is already resolved or waived.", code: "note_settled")
    :round_closed => error.conflict(
      "The note's round has closed, and that kind would change what was agreed for it.",
      code: "round_closed",
    )
    :already_answered => error.conflict(
      "A version has answered that note, so it can't become a change order's work.",
      code: "already_answered",
    )
    :no_such_round => error.not_found("The stage has no such round.")
    :not_chargeable => error.conflict("That round has no charge.", code: "not_chargeable")
    :already_decided => error.conflict("That charge is already decided.", code: "already_decided")
    :not_change_order => error.conflict("Only a change order is quoted.", code: "not_change_order")
    :wrong_notes => error.conflict(
      "A quote names each of its round's refinements and changes of direction that count, once.",
      code: "wrong_notes",
    )
    :not_quoted => error.conflict("No quote stands for that change order.", code: "not_quoted")
    :wrong_amount =>
      error.conflict("The sum has to be the round's charge_cents.", code: "wrong_amount")
    :notes_unsettled =>
      error.conflict("Every note has to be resolved or waived first.", code: "notes_unsettled")
    :cancelled => error.conflict("The stage is cancelled.", code: "cancelled")
    :wrong_fee => error.conflict("The fee for cancelling would be another sum.", code: "wrong_fee")
    :not_cancelled => error.conflict("Only a cancelled stage has a fee.", code: "not_cancelled")
    :fee_already_waived => error.conflict("The fee is already waived.", code: "fee_already_waived")
    :already_accepted =>
      error.conflict("A stage that has been accepted can't be cancelled.", code: "already_accepted")
    :not_accepted =>
      error.conflict("No supervisor has accepted the latest version.", code: "not_accepted")
    :charges_undecided => error.conflict(
      "A producer has to approve or decline each charge first.",
      code: "charges_undecided",
    )
    :wrong_total => error.conflict(
      "The total has to be the stage's base_cents plus its approved_cents.",
      code: "wrong_total",
    )
    :already_invoiced => error.conflict("The stage is already invoiced.", code: "already_invoiced")
    :not_invoiced => error.conflict("The stage hasn't been invoiced.", code: "not_invoiced")
    :already_paid => error.conflict("The stage is already paid.", code: "already_paid")
  }
}
