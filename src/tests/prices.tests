// The price list, and what a change to it does.
import json
import ../main { with_server }
import ../money { Prices }
import ./helpers {
  add_part, add_person, list_prices, office, part_body, start_job, store_prices, summary,
}

with main

test "the office keeps the price list, and everyone reads it" {
  with_server(() => {
    ann = add_person("ann", :contractor).client
    _ = add_part("Tube")
    expect ann.get("/parts").json_at("items.0.prices") == list_prices
    expect ann.post("/parts", part_body("Board")).status() == 403
    expect office().post("/parts", part_body("Tube")).text_at("code") == "name_taken"
    for daily in ["-1", "0.001", "100000.01"] {
      expect office()
          .post("/parts", part_body("Board", list_prices.replace("1.00", daily)))
          .status()
        == 400
    }
  })
}

test "a new price applies only to deliveries that are recorded after it" {
  with_server(() => {
    job = start_job()
    _ = job.deliver("2027-02-01", [(job.tube, 1)])
    dearer = list_prices.replace("1.00", "1.25")
    expect job.contractor.put("/parts/{job.tube}/prices", dearer).status() == 403
    expect office().put("/parts/99/prices", dearer).status() == 404
    expect office().put("/parts/{job.tube}/prices", dearer).json_at("prices") == dearer

    _ = job.deliver("2027-02-02", [(job.tube, 1)])
    expect summary(job.bill("2027-02-02")) == "2 daily, 1 daily = 3.25"
  })
}

test "one or two rates of 0 are refused, and the error says how to leave a period out" {
  with_server(() => {
    path = "/parts/{add_part("Tube")}/prices"
    listed = office().get("/parts").body
    for (daily, weekly, monthly) in [
      (1, 4, 0),
      (1, 0, 12),
      (0, 4, 12),
      (1, 0, 0),
      (0, 4, 0),
      (0, 0, 12),
    ] {
      prices = "\{\"daily\":{daily},\"weekly\":{weekly},\"monthly\":{monthly},\"replacement\":50}"
      for reply in [
        office().post("/parts", part_body("Board", prices)),
        office().put(path, prices),
      ] {
        expect reply.status() == 400
        expect reply.text_at("error").contains("To leave a period out, give it the highest price")
      }
    }

    expect office().get("/parts").body == listed
  })
}

test "a part can be free to hire or to lose, or have a period left out" {
  with_server(() => {
    path = "/parts/{add_part("Tube")}/prices"
    for at, prices in [
      `{"daily":0.00,"weekly":0.00,"monthly":0.00,"replacement":50.00}`,
      `{"daily":1.00,"weekly":4.00,"monthly":12.00,"replacement":0.00}`,
      `{"daily":0.01,"weekly":0.04,"monthly":100000.00,"replacement":50.00}`,
    ] {
      expect office().post("/parts", part_body("Board {at}", prices)).json_at("prices") == prices
      expect office().put(path, prices).json_at("prices") == prices
    }
  })
}

test "a part that already has a rate of 0 is still listed, delivered and billed" {
  with_server(() => {
    job = start_job()
    prices = list_prices.replace("12.00", "0.00")
    store_prices(job.tube, json.decode<Prices>(prices))
    expect office().get("/parts").json_at("items.0.prices") == prices
    expect job.deliver("2027-02-01", [(job.tube, 10)]).status() == 201

    expect office().put("/parts/{job.tube}/prices", list_prices).status() == 200
    expect office().get("{job.site}/batches").json_at("batches.0.prices") == prices
    expect summary(job.bill("2027-02-03")) == "10 monthly = 0.00"
  })
}
