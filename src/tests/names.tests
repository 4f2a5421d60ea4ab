// Renaming a part.
import sql
import tasks
import ../main { with_server, with_upgraded_server }
import ./helpers {
  Job, add_part, is_name_taken, list_prices, name_body, names_on, office, part_body,
  price_list_names, rename, start_job, summary,
}

with main

fn start_mistyped_job() -> Job { start_job(tube: "Tueb", board: "Board") }

// ## The price list

test "a renamed part keeps its id and its prices" {
  with_server(() => {
    id = add_part("Tueb")
    reply = rename(id, "Tube 6ft")
    expect reply.status() == 200
    expect reply.body == "\{\"id\":{id},\"name\":\"Tube 6ft\",\"prices\":{list_prices}}"
    expect office().get("/parts").json_at("items") == "[{reply.body}]"
  })
}

test "a part can't take another's name until that one has given it up" {
  with_server(() => {
    job = start_mistyped_job()
    expect is_name_taken(rename(job.tube, "Board"))
    expect price_list_names() == ["Tueb", "Board"]

    expect rename(job.tube, "Tueb").status() == 200
    expect rename(job.tube, "Tube").status() == 200
    expect rename(job.board, "Tueb").status() == 200
    expect office().post("/parts", part_body("Board")).status() == 201
    expect price_list_names() == ["Tube", "Tueb", "Board"]
  })
}

test "a new name has 1 to 100 characters, and needs a part" {
  letter = each("x", "é")
  with_server(() => {
    id = add_part("Tueb")
    expect rename(id, "").status() == 400 and rename(id, letter.repeat(101)).status() == 400
    expect price_list_names() == ["Tueb"]

    expect rename(99, "Tube").status() == 404 and rename(99, "Tueb").status() == 404
    expect rename(id, letter.repeat(100)).status() == 200
    expect price_list_names() == [letter.repeat(100)]
  })
}

test "an odd name is judged as it is for a new part" {
  with_server(() => {
    job = start_mistyped_job()
    for name in [" ", "board", "Board ", `6' "x" \`, "a{Char(u8(0))}b"] {
      status = rename(job.tube, name).status()
      expect rename(job.tube, "Tueb").status() == 200
      added = office().post("/parts", part_body(name)).status()
      expect (status, added) is (200, 201) | (400, 400)
    }
  })
}

test "only the office renames a part" {
  with_server(() => {
    job = start_mistyped_job()
    for client in [job.contractor, job.driver, job.yard] {
      expect client.put("/parts/{job.tube}/name", name_body("Tube")).status() == 403
    }

    expect price_list_names() == ["Tueb", "Board"]
  })
}

test "when two renamings and a new part want one name at once, just one gets it" {
  first = each(0..3)
  with_server(() => {
    job = start_mistyped_job()
    replies = tasks.map_index(3, turn => match (first + turn) % 3 {
      0 => rename(job.tube, "Pole")
      1 => rename(job.board, "Pole")
      else => office().post("/parts", part_body("Pole"))
    })

    expect replies.count(reply => reply.status() < 300) == 1 and replies.count(is_name_taken) == 2
    expect price_list_names().count(name => name == "Pole") == 1
  })
}

// ## Reports and invoices

test "the collection list and the stock have a new name at once" {
  with_server(() => {
    job = Job { ..start_mistyped_job(), driver: office() }
    _ = job.deliver("2026-06-01", [(job.tube, 100)])
    _ = job.backdate_notice("2026-06-08", [(job.tube, 40)])
    expect office().get("/collections").text_at("items.0.parts.0.name") == "Tueb"
    expect job.listed() == "40 since 2026-06-08"

    expect rename(job.tube, "Tube 6ft").status() == 200
    expect office().get("/collections").text_at("items.0.parts.0.name") == "Tube 6ft"
    expect job.listed() == "40 since 2026-06-08"
    for (path, part) in [("{job.site}/stock", "parts.0"), ("/stock", "items.0.parts.0")] {
      reply = office().get(path)
      expect reply.text_at("{part}.name") == "Tube 6ft"
      expect reply.int_at("{part}.out") == 100 and reply.int_at("{part}.under_notice") == 40
    }
  })
}

test "pieces that came back before a renaming are billed the same, under the new name" {
  with_server(() => {
    job = Job { ..start_mistyped_job(), driver: office() }
    _ = job.deliver("2026-06-01", [(job.tube, 100)])
    job.bring_back("2026-06-08", [(job.tube, 100)])
    expect office().get("{job.site}/unbilled").json_at("total") == "400.00"

    expect rename(job.tube, "Tube 6ft").status() == 200
    for reply in [office().get("{job.site}/unbilled"), job.bill("2026-06-30")] {
      expect summary(reply) == "100 weekly = 400.00" and names_on(reply) == ["Tube 6ft"]
      expect reply.json_at("lines.0.unit_price") == "4.00"
    }
  })
}

test "an invoice keeps the names that it was issued with" {
  with_server(() => {
    job = start_job()
    _ = job.deliver("2027-02-01", [(job.tube, 10), (job.board, 1)])
    first = job.bill("2027-02-03")
    expect rename(job.tube, "Tube 6ft").status() == 200

    // Even the credit for what the first one charged has the new name.
    second = job.bill("2027-02-07")
    expect names_on(first) == ["ann's tube", "ann's board"]
    expect names_on(second) == ["Tube 6ft", "Tube 6ft", "ann's board", "ann's board"]

    expect rename(job.tube, "Pole").status() == 200
    expect rename(job.board, "Tube 6ft").status() == 200
    expect job.contractor.get("{job.site}/invoices/1").body == first.body
    expect job.contractor.get("{job.site}/invoices/2").body == second.body
  })
}

// The first site is billed for both parts and then for one, and the second for boards alone. It's
// one statement, since lines have to come with their ticket or invoice.
const old_invoices: Sql = """
  do $$ begin
  insert into account (name, role) values ('ann', 'contractor');
  insert into site (name, contractor_id) values ('Mill Lane', 2), ('Quay', 2);
  insert into part (name, daily, weekly, monthly, replacement)
  values ('Board', 1, 4, 12, 50), ('Tueb', 1, 4, 12, 50);
  insert into ticket (site_id, kind, date, recorded_by)
  values (1, 'delivery', '2026-06-01', 1), (2, 'delivery', '2026-06-01', 1);
  insert into ticket_line (site_id, ticket_id, part_id, pieces)
  values (1, 1, 2, 1), (1, 1, 1, 1), (2, 2, 1, 1);
  insert into batch select id, site_id, 1, 4, 12, 50 from ticket_line;
  insert into invoice (site_id, number, through, total, issued_by)
  values (1, 1, '2026-06-07', 8, 1), (1, 2, '2026-06-08', 1, 1), (2, 1, '2026-06-08', 5, 1);
  insert into invoice_line (site_id, invoice_number, batch_id, charge, unit_price, quantity)
  values (1, 1, 1, 'weekly', 4, 1), (1, 1, 2, 'weekly', 4, 1), (1, 2, 1, 'daily', 1, 1),
    (2, 1, 3, 'daily', 1, 1), (2, 1, 3, 'weekly', 4, 1);
  end $$
  """

test "the invoices that an earlier version issued keep their names too" {
  with_upgraded_server(:could_not_rename, old_invoices, () => {
    expect rename(1, "Plank").status() == 200
    expect rename(2, "Tube 6ft").status() == 200
    expect names_on(office().get("/sites/1/invoices/1")) == ["Tueb", "Board"]
    expect names_on(office().get("/sites/1/invoices/2")) == ["Tueb"]
    expect names_on(office().get("/sites/2/invoices/1")) == ["Board", "Board"]
    expect names_on(office().get("/sites/2/unbilled")) == ["Plank", "Plank", "Plank"]
  })
}
