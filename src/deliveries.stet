// Drivers record what they take to a site.
import json { Json }
import server/db { Tx }
import server/http { Created }
import server/verbs { Verbs }
import ./access { At, Driver }
import ./calendar { WorkDate }
import ./tickets { Draft, FullTicket, TicketLines }

pub fn add_routes(edit router: http.Router<Text>) {
  router.change("POST /sites/:site/deliveries", deliver)
}

data NewDelivery is Json { date: WorkDate? = none, lines: TicketLines }

fn deliver(at: At<Driver>, edit tx: Tx, new: NewDelivery) -> Created<FullTicket> {
  draft = Draft { kind: :delivery, date: calendar.today_or_earlier(new.date), lines: new.lines }
  recorded = tickets.record(edit tx, at.site, draft)

  // Each line is a batch, which keeps today's prices for as long as it's out.
  tx.execute("""
    insert into {access.batches(at.site)} (id, site_id, daily, weekly, monthly, replacement)
    select ticket_line.id, ticket_line.site_id, part.daily, part.weekly, part.monthly, part.replacement
    from {access.ticket_lines(at.site)} join {access.parts()} on part.id = ticket_line.part_id
    where ticket_line.ticket_id = {recorded.ticket.value.id}
    """)

  Created(recorded)
}
