// The tickets that change the hire of pieces without moving any: a notice, its cancellation and a
// write-off. Each is recorded, and then refused and rolled back if it had too few pieces to take.
// They're judged in different ways on purpose:
//
//                  Uncounted pickups  Later tickets  It needs pieces that are
//   notice         are still out      matter         out, and not yet under notice
//   write-off      are back           matter         out
//   cancellation   are back           don't matter   out, and under notice
import error
import json { Json }
import server/db { Tx }
import server/http { Created }
import server/verbs { Verbs }
import ./access { Customer, Driver, Editing, OfficeOnly, Site }
import ./calendar { Day, WorkDate }
import ./history { stock_of }
import ./recording { Draft }
import ./stock { Stock }
import ./tickets { FullTicket, Kind, TicketLines }

pub fn add_routes(edit router: http.Router<Text>) {
  router.change("POST /sites/:site/notices", give_notice)
  router.change("POST /sites/:site/write-offs", write_off)
  router.change("POST /sites/:site/withdrawals", withdraw)
  router.change("POST /sites/:site/failed-collections", report_not_ready)
}

data NewChange is Json { date: WorkDate? = none, lines: TicketLines }

fn NewChange.draft(self, kind: Kind) -> Draft {
  claim if succeeds { result.kind == kind }

  Draft { kind, date: calendar.today_or_earlier(@date), lines: @lines }
}

// `available` says how many pieces of a part the ticket can have, and `ending` ends the refusal.
fn check_enough(lines: TicketLines, ending: Literal, available: fn(Int) -> Int) {
  for line in lines {
    pieces = available(line.part_id)
    if pieces < line.pieces {
      fail error.conflict("Only {pieces} of part {line.part_id} {ending}", code: "too_many")
    }
  }
}

// ## Notices

// A contractor has finished with some pieces.
fn give_notice(at: Editing<Customer>, edit tx: Tx, new: NewChange) -> Created<FullTicket> {
  draft = new.draft(:notice)
  recorded = recording.record(edit tx, at.site, draft)
  without_it = history.load_without(edit tx, at.site, recorded.ticket.value).as_counted()
  with_it = history.load(edit tx, at.site).as_counted()
  check_enough(new.lines, "are out and not yet under notice.", part_id => {
    taken_by_notice(stock_of(without_it, part_id), stock_of(with_it, part_id), draft.date)
  })

  Created(recorded)
}

// The stocks are of the whole history, so a backdated notice can't take a later one's pieces, or
// count those that it frees for one. Pieces count even if their notice is cancelled later.
fn taken_by_notice(without_it: Stock, with_it: Stock, date: WorkDate) -> Int {
  day = calendar.day_of(date)
  gain_in_all = noticed(with_it, _ => true) - noticed(without_it, _ => true)
  gain_that_day =
    noticed(with_it, given => given == day) - noticed(without_it, given => given == day)
  min(gain_in_all, gain_that_day)
}

// How many pieces were given notice on the days that match.
fn noticed(part: Stock, matches: fn(Day) -> Bool) -> Int {
  part.notices.sum(notice => if matches(notice.day) { notice.pieces } else { 0 })
}

// ## Write-offs

// The office gives some pieces up as lost, and the next invoice bills them.
fn write_off(at: Editing<OfficeOnly>, edit tx: Tx, new: NewChange) -> Created<FullTicket> {
  draft = new.draft(:write_off)
  recorded = recording.record(edit tx, at.site, draft)
  without_it = history.load_without(edit tx, at.site, recorded.ticket.value).as_listed()
  with_it = history.load(edit tx, at.site).as_listed()
  ending: Literal = "can be written off on that date. The rest weren't out, have come back or are waiting for the yard's count."
  check_enough(new.lines, ending, part_id => {
    taken_by_write_off(stock_of(without_it, part_id), stock_of(with_it, part_id), draft.date)
  })

  Created(recorded)
}

// The stocks are of the whole history, so a backdated write-off can't take pieces that were picked
// up later. The fall includes what it does to later tickets, so it's also held to what was out that
// day.
fn taken_by_write_off(without_it: Stock, with_it: Stock, date: WorkDate) -> Int {
  day = calendar.day_of(date)
  fall_in_out = without_it.tally().out - with_it.tally().out
  out_that_day = without_it.batches.sum(each => each.out_after(day))
  min(max(fall_in_out, 0), out_that_day)
}

// ## Cancellations

// The contractor is keeping some pieces after all.
fn withdraw(at: Editing<Customer>, edit tx: Tx, new: NewChange) -> Created<FullTicket> {
  cancel(edit tx, at.site, :withdrawal, new)
}

// A driver came for some pieces, and they weren't ready.
fn report_not_ready(at: Editing<Driver>, edit tx: Tx, new: NewChange) -> Created<FullTicket> {
  cancel(edit tx, at.site, :failed_collection, new)
}

// Later tickets don't matter, so the office can enter one for pieces that have since come back.
fn cancel(edit tx: Tx, site: Site, kind: Kind, new: NewChange) -> Created<FullTicket> {
  proved require recording.may_record(site.role, kind)

  recorded = recording.record(edit tx, site, new.draft(kind))
  before_it = history.load_before(edit tx, site, recorded.ticket.value).as_listed()
  check_enough(new.lines, "are on the site and under notice on that date.", part_id => {
    stock_of(before_it, part_id).under_notice()
  })

  Created(recorded)
}
