// A notice is cancelled when the contractor withdraws it, or a driver finds that its pieces aren't
// ready. Either puts them back on hire.
import error
import json { Json }
import server/db { Tx }
import server/http { Created }
import server/verbs { Verbs }
import ./access { Customer, Driver, Editing, Site }
import ./calendar { WorkDate }
import ./history
import ./recording { Draft }
import ./tickets { FullTicket, Kind, TicketLines }

pub fn add_routes(edit router: http.Router<Text>) {
  router.change("POST /sites/:site/withdrawals", withdraw)
  router.change("POST /sites/:site/failed-collections", report_not_ready)
}

data NewCancellation is Json { date: WorkDate? = none, lines: TicketLines }

fn withdraw(at: Editing<Customer>, edit tx: Tx, new: NewCancellation) -> Created<FullTicket> {
  cancel(edit tx, at.site, :withdrawal, new)
}

fn report_not_ready(at: Editing<Driver>, edit tx: Tx, new: NewCancellation) -> Created<FullTicket> {
  cancel(edit tx, at.site, :failed_collection, new)
}

fn cancel(edit tx: Tx, site: Site, kind: Kind, new: NewCancellation) -> Created<FullTicket> {
  proved require recording.may_record(site.role, kind)

  draft = Draft { kind, date: calendar.today_or_earlier(new.date), lines: new.lines }
  recorded = recording.record(edit tx, site, draft)

  // Later tickets don't matter, so the office can enter one for pieces that have since come back.
  // A refusal rolls the ticket back.
  before = history.load_before(edit tx, site, recorded.ticket.value).as_listed()
  for line in new.lines {
    part = before.first_where(each => each.part_id == line.part_id)
    under_notice = part?.stock.under_notice() else 0
    if under_notice < line.pieces {
      fail error.conflict(
        "Only {under_notice} of part {line.part_id} are on the site and under notice on that date.",
        code: "too_many",
      )
    }
  }

  Created(recorded)
}
