// The office writes pieces off as lost, and the next invoice bills them.
import error
import json { Json }
import server/db { Tx }
import server/http { Created }
import server/verbs { Verbs }
import ./access { Editing, OfficeOnly }
import ./calendar { Day, WorkDate }
import ./history { PartStock }
import ./recording { Draft }
import ./tickets { FullTicket, TicketLines }

pub fn add_routes(edit router: http.Router<Text>) {
  router.change("POST /sites/:site/write-offs", write_off)
}

data NewWriteOff is Json { date: WorkDate? = none, lines: TicketLines }

fn write_off(at: Editing<OfficeOnly>, edit tx: Tx, new: NewWriteOff) -> Created<FullTicket> {
  draft = Draft { kind: :write_off, date: calendar.today_or_earlier(new.date), lines: new.lines }

  // Its effect is measured on the whole history, so a backdated write-off can't take pieces that
  // were picked up later, counted or not. A refusal rolls the ticket back.
  before = history.load(edit tx, at.site).as_listed()
  recorded = recording.record(edit tx, at.site, draft)
  after = history.load(edit tx, at.site).as_listed()
  for line in new.lines {
    // That effect includes what it does to later tickets, so it's also held to what was out.
    newly_lost = left_on_site(before, line.part_id) - left_on_site(after, line.part_id)
    covered = min(max(newly_lost, 0), out_after(before, line.part_id, calendar.day_of(draft.date)))
    if covered < line.pieces {
      fail error.conflict(
        "Only {covered} of part {line.part_id} can be written off on that date. The rest weren't out, have come back or are waiting for the yard's count.",
        code: "too_many",
      )
    }
  }

  Created(recorded)
}

fn left_on_site(parts: [PartStock], part_id: Int) -> Int {
  part = parts.first_where(each => each.part_id == part_id) else return 0
  part.stock.tally().out
}

fn out_after(parts: [PartStock], part_id: Int, day: Day) -> Int {
  part = parts.first_where(each => each.part_id == part_id) else return 0
  part.stock.batches.sum(each => each.out_after(day))
}
