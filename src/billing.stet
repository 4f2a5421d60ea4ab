// What batches have cost so far, and what an invoice has to say to bring the billing up to that.
import json { Json }
import sql { Row }
import ./batch { Batch, Delivery, Lot }
import ./calendar { Day }
import ./money { Money, Price }
import ./rent { Days }

// The day that a lot's rent stopped, which isn't itself charged. A notice only counts once the
// pieces are back.
pub fn rent_stopped_on(lot: Lot) -> Day? {
  match lot.fate {
    :out => none
    :returned(day) => min(day, lot.notice_on else day)
    :lost(day) => day
  }
}

// How many days a lot is charged for, up to and including `through`.
pub fn time_out(lot: Lot, delivered_on: Day, through: Day) -> Days {
  claim result == days_on_hire(lot, delivered_on, through)

  // Nobody pays past their notice for pieces that came back, or for days that haven't come.
  claim if lot.fate is :returned(_) and lot.notice_on is some(notice) {
    result <= max(notice - delivered_on, 1)
  }

  claim result <= max(through + 1 - delivered_on, 0)

  if through < delivered_on { return 0 }
  so_far = through + 1 - delivered_on
  stop = rent_stopped_on(lot) else return so_far
  min(so_far, max(stop - delivered_on, 1))
}

spec fn days_on_hire(lot: Lot, delivered_on: Int, through: Int) -> Int {
  last_day = match (lot.fate, lot.notice_on) {
    (:out, _) => through
    (:returned(picked_up), some(notice)) => min(notice, picked_up) - 1
    (:returned(picked_up), none) => picked_up - 1
    (:lost(written_off), _) => written_off - 1
  }

  if delivered_on > through {
    0
  } else {
    max(min(last_day, through), delivered_on) - delivered_on + 1
  }
}

// In cents: each piece's cheapest rent, and the price of each piece that has been written off.
pub spec fn owed(batch: Batch, through: Day) -> Int {
  batch.lots.sum(lot => owed_for_lot(lot, batch.delivery, through))
}

spec fn owed_for_lot(lot: Lot, delivery: Delivery, through: Day) -> Int {
  is_lost = lot.fate is :lost(day) and day <= through
  lot.pieces * rent.least(delivery.prices, days_on_hire(lot, delivery.day, through))
    + if is_lost { lot.pieces * delivery.prices.replacement.units } else { 0 }
}

pub type Charge = daily | weekly | monthly | replacement
pub Charge is Json
pub Charge is Row

pub data Item is Row { batch_id: Int, charge: Charge, unit_price: Price }

// Ten pieces for three days is a quantity of 30. A credit has a negative one.
pub data Line is Row { item: Item, quantity: Int }

pub fn Line.amount(self) -> Money { @item.unit_price * @quantity }

pub spec fn total(lines: [Line]) -> Int {
  lines.sum(line => line.item.unit_price.units * line.quantity)
}

spec fn total_for(lines: [Line], batch_id: Int) -> Int {
  lines.sum(line => if line.item.batch_id == batch_id {
    line.item.unit_price.units * line.quantity
  } else {
    0
  })
}

spec fn owed_for(batches: [Batch], batch_id: Int, through: Day) -> Int {
  batches.sum(each => if each.delivery.batch_id == batch_id { owed(each, through) } else { 0 })
}

pub fn sum(lines: [Line]) -> Money {
  claim result.units == total(lines)

  lines.sum(line => line.amount())
}

// All that a batch has cost since its delivery, with a line for each kind of charge.
pub fn charges(batch: Batch, through: Day) -> List<Line> {
  claim total(result) == owed(batch, through)
  claim every id: Int {
    total_for(result, id) == if id == batch.delivery.batch_id { owed(batch, through) } else { 0 }
  }

  Delivery { batch_id, day: delivered_on, prices, .. } = batch.delivery
  var days = 0, weeks = 0, months = 0, lost = 0
  for at, lot in batch.lots {
    invariant rent.cents(prices, months, weeks, days) + lost * prices.replacement.units
      == batch.lots[..at].sum(each => owed_for_lot(each, batch.delivery, through))

    mix = rent.cheapest_mix(prices, time_out(lot, delivered_on, through))
    days += lot.pieces * mix.days
    weeks += lot.pieces * mix.weeks
    months += lot.pieces * mix.months
    if lot.fate is :lost(day) and day <= through { lost += lot.pieces }
  }

  [
    Line { item: Item { batch_id, charge: :daily, unit_price: prices.daily }, quantity: days },
    Line { item: Item { batch_id, charge: :weekly, unit_price: prices.weekly }, quantity: weeks },
    Line {
      item: Item { batch_id, charge: :monthly, unit_price: prices.monthly },
      quantity: months,
    },
    Line {
      item: Item { batch_id, charge: :replacement, unit_price: prices.replacement },
      quantity: lost,
    },
  ]
}

// The next invoice's lines. Whatever was billed and is no longer owed is credited, whether that's
// because a longer period has become cheaper, a notice has taken effect or a ticket was voided.
pub fn lines_due(batches: [Batch], billed: [Line], through: Day) -> List<Line> {
  claim total(billed) + total(result) == batches.sum(each => owed(each, through))

  // That's true of each batch by itself, and one that's no longer there is credited in full.
  claim every id: Int {
    total_for(billed, id) + total_for(result, id) == owed_for(batches, id, through)
  }

  var to_date = List<Line>()
  for at, each in batches {
    invariant every id: Int {
      total_for(to_date, id) == owed_for(batches[..at], id, through)
    }

    to_date += charges(each, through)
  }

  difference(to_date, billed)
}

spec fn quantity_of(lines: [Line], item: Item) -> Int {
  lines.sum(line => if line.item == item { line.quantity } else { 0 })
}

fn difference(to_date: [Line], billed: [Line]) -> List<Line> {
  claim total(billed) + total(result) == total(to_date)
  claim every id: Int {
    total_for(billed, id) + total_for(result, id) == total_for(to_date, id)
  }

  // So no batch's charge is made up for on another's.
  claim every item: Item {
    quantity_of(billed, item) + quantity_of(result, item) == quantity_of(to_date, item)
  }

  var due = Map<Item, Int>()
  for at, line in to_date {
    invariant total(lines_of(due)) == total(to_date[..at])
    invariant every id: Int { total_for(lines_of(due), id) == total_for(to_date[..at], id) }
    invariant every item: Item {
      quantity_of(lines_of(due), item) == quantity_of(to_date[..at], item)
    }

    add(edit due, line.item, line.quantity)
  }

  for at, line in billed {
    invariant total(lines_of(due)) == total(to_date) - total(billed[..at])
    invariant every id: Int {
      total_for(lines_of(due), id) == total_for(to_date, id) - total_for(billed[..at], id)
    }

    invariant every item: Item {
      quantity_of(lines_of(due), item)
        == quantity_of(to_date, item) - quantity_of(billed[..at], item)
    }

    add(edit due, line.item, -line.quantity)
  }

  lines_of(due).filter(line => line.quantity != 0)
}

fn lines_of(quantities: Map<Item, Int>) -> List<Line> {
  quantities.entry_list().map(entry => Line { item: entry.key, quantity: entry.value })
}

fn add(edit due: Map<Item, Int>, item: Item, quantity: Int) {
  claim total(lines_of(due)) == total(lines_of(old due)) + item.unit_price.units * quantity
  claim every id: Int {
    total_for(lines_of(due), id)
      == total_for(lines_of(old due), id)
        + if id == item.batch_id { item.unit_price.units * quantity } else { 0 }
  }

  claim every each: Item {
    quantity_of(lines_of(due), each)
      == quantity_of(lines_of(old due), each) + if each == item { quantity } else { 0 }
  }

  due[item] = (due.get(item) else 0) + quantity
}
