// A vendor invoices a payable stage, and a producer records its payment.
import error
import json { Json }
import sql { Row }
import server/db { Tx }
import server/http { Created }
import server/verbs { Verbs }
import ./access { Login, Party }
import ./store
import ./wire { Name }
import ./work { Invoice }

pub fn add_routes(edit router: http.Router<Login>) {
  router.change("POST /stages/:id/invoice", add_invoice)
  router.query("GET /stages/:id/invoice", show_invoice)
  router.change("POST /stages/:id/payment", add_payment)
}

// The vendor states the total, so that a disagreement comes out before the invoice is final.
data NewInvoice is Json { total_cents: Int }

fn add_invoice(party: Party, edit tx: Tx, id: Int, new: NewInvoice) -> Created<Invoice> {
  work = store.act(edit tx, party, id, :invoice(new.total_cents))
  Created(work.invoice else panic("the stage has just been invoiced"))
}

data InvoiceView is Json, Row {
  base_cents: Int,
  extra_cents: Int,
  total_cents: Int,
  invoiced_by: Int,
  invoiced_at: Moment,
  reference: Text?,
  paid_by: Int?,
  paid_at: Moment?,
}

fn show_invoice(party: Party, edit tx: Tx, id: Int) -> InvoiceView {
  error.found(tx.one<InvoiceView>("""
    select invoice.*, payment.reference, payment.paid_by, payment.paid_at
    from {access.invoices(party)}
    left join {access.payments(party)} on payment.stage_id = invoice.stage_id
    where invoice.stage_id = {id}
    """))
}

// No money moves here. `reference` is the studio's own name for the transfer.
data NewPayment is Json { reference: Name }

fn add_payment(party: Party, edit tx: Tx, id: Int, new: NewPayment) -> Created<Invoice> {
  work = store.act(edit tx, party, id, :pay(new.reference))
  Created(work.invoice else panic("only an invoice can be paid"))
}
