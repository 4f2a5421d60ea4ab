// Contractors give notice that they've finished with some pieces.
import error
import json { Json }
import server/db { Tx }
import server/http { Created }
import server/verbs { Verbs }
import ./access { Customer, Editing }
import ./calendar { Day, WorkDate }
import ./history { PartStock }
import ./recording { Draft }
import ./tickets { FullTicket, TicketLines }

pub fn add_routes(edit router: http.Router<Text>) {
  router.change("POST /sites/:site/notices", give_notice)
}

data NewNotice is Json { date: WorkDate? = none, lines: TicketLines }

fn give_notice(at: Editing<Customer>, edit tx: Tx, new: NewNotice) -> Created<FullTicket> {
  date = calendar.today_or_earlier(new.date)

  // A notice stops rent, so a contractor can't choose its date.
  if date < calendar.today() and not at.site.is_office() {
    fail error.new(403, "Only the office can give a notice an earlier date.", code: "backdated")
  }

  // Its effect is measured on the whole history, so a backdated notice can't take a later one's
  // pieces, or count those that it frees for one. Pieces count even if their notice is cancelled
  // later. A refusal rolls the ticket back.
  before = history.load(edit tx, at.site).as_counted()
  recorded = recording.record(edit tx, at.site, Draft { kind: :notice, date, lines: new.lines })
  after = history.load(edit tx, at.site).as_counted()
  for line in new.lines {
    covered = min(
      gain(before, after, line.part_id, _ => true),
      gain(before, after, line.part_id, day => day == calendar.day_of(date)),
    )
    if covered < line.pieces {
      fail error.conflict(
        "Only {covered} of part {line.part_id} are out and not yet under notice.",
        code: "too_many",
      )
    }
  }

  Created(recorded)
}

fn gain(before: [PartStock], after: [PartStock], part_id: Int, is_counted: fn(Day) -> Bool) -> Int {
  given_notice(after, part_id, is_counted) - given_notice(before, part_id, is_counted)
}

// How many pieces were given notice on the days that are counted.
fn given_notice(parts: [PartStock], part_id: Int, is_counted: fn(Day) -> Bool) -> Int {
  part = parts.first_where(each => each.part_id == part_id) else return 0
  part.stock.notices.sum(notice => if is_counted(notice.day) { notice.pieces } else { 0 })
}
