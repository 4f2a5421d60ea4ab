// The cheapest way to pay for one piece's time out.
import ./money { Money, Prices }

// At most a century, which is the range of the dates that the service takes.
pub type Days = Int where 0 <= it <= 36_525

pub data Mix { months: Days = 0, weeks: Days = 0, days: Days = 0 }

pub fn Mix.cost(self, prices: Prices) -> Money {
  prices.monthly * @months + prices.weekly * @weeks + prices.daily * @days
}

// What any numbers of periods cost in cents, and how many days they cover.
pub spec fn cents(prices: Prices, months: Int, weeks: Int, days: Int) -> Int {
  months * prices.monthly.units + weeks * prices.weekly.units + days * prices.daily.units
}

pub spec fn covered(months: Int, weeks: Int, days: Int) -> Int { 28 * months + 7 * weeks + days }

// Each period is a whole number of the next shorter one. So if a month is worth having at all, it's
// worth having for every full 28 days, and the only other question is whether to round up.
pub fn cheapest_mix(prices: Prices, days: Days) -> Mix {
  claim covered(result.months, result.weeks, result.days) >= days
  claim result.cost(prices).units == least(prices, days)

  proof months_in_weeks(prices, days)
  full_months = Mix { ..without_months(prices, days % 28), months: days / 28 }
  rounded_up = Mix { months: days.ceil_div(28) }
  cheaper(prices, cheaper(prices, without_months(prices, days), full_months), rounded_up)
}

fn without_months(prices: Prices, days: Days) -> Mix {
  claim result.months == 0 and covered(0, result.weeks, result.days) >= days
  claim result.cost(prices).units == least_without_months(prices, days)

  full_weeks = Mix { weeks: days / 7, days: days % 7 }
  rounded_up = Mix { weeks: days.ceil_div(7) }
  cheaper(prices, cheaper(prices, Mix { days }, full_weeks), rounded_up)
}

// A tie keeps the shorter periods, so that an invoice has no credit that saves nothing.
fn cheaper(prices: Prices, shorter: Mix, longer: Mix) -> Mix {
  if longer.cost(prices) < shorter.cost(prices) { longer } else { shorter }
}

// ## Why nothing is cheaper

pub proof fn no_mix_is_cheaper(prices: Prices, time_out: Days, months: Int, weeks: Int, days: Int) {
  require months >= 0, weeks >= 0, days >= 0, covered(months, weeks, days) >= time_out

  claim cheapest_mix(prices, time_out).cost(prices).units <= cents(prices, months, weeks, days)

  least_is_least(prices, time_out, months, weeks, days)
}

// Returning a piece sooner never costs more.
pub proof fn sooner_is_no_dearer(prices: Prices, sooner: Days, later: Days) {
  require sooner <= later

  claim cheapest_mix(prices, sooner).cost(prices) <= cheapest_mix(prices, later).cost(prices)

  mix = cheapest_mix(prices, later)
  no_mix_is_cheaper(prices, sooner, mix.months, mix.weeks, mix.days)
}

spec fn least_for_week(prices: Prices) -> Int { min(prices.weekly.units, 7 * prices.daily.units) }

spec fn least_without_months(prices: Prices, days: Int) -> Int {
  days / 7 * least_for_week(prices) + min(days % 7 * prices.daily.units, prices.weekly.units)
}

// The cheapest rent in cents, as a formula.
pub spec fn least(prices: Prices, days: Int) -> Int {
  days / 28 * min(prices.monthly.units, 4 * least_for_week(prices))
    + min(least_without_months(prices, days % 28), prices.monthly.units)
}

proof fn least_is_least(prices: Prices, time_out: Int, months: Int, weeks: Int, days: Int) {
  require time_out >= 0, months >= 0, weeks >= 0, days >= 0
  require covered(months, weeks, days) >= time_out

  claim least(prices, time_out) <= cents(prices, months, weeks, days)

  // More months than that cost at least as much as rounding up. With fewer, weeks and days cover
  // the rest, and each full 28 days of that costs what four weeks do.
  if months <= time_out / 28 {
    rest = time_out - 28 * months
    weeks_are_least(prices, rest, weeks, days)
    months_in_weeks(prices, rest)
    no_blend_is_cheaper(time_out / 28, months, prices.monthly.units, 4 * least_for_week(prices))
  }
}

proof fn weeks_are_least(prices: Prices, time_out: Int, weeks: Int, days: Int) {
  require time_out >= 0, weeks >= 0, days >= 0, covered(0, weeks, days) >= time_out

  claim least_without_months(prices, time_out) <= cents(prices, 0, weeks, days)
}

proof fn months_in_weeks(prices: Prices, days: Int) {
  require days >= 0

  claim least_without_months(prices, days)
    == days / 28 * (4 * least_for_week(prices)) + least_without_months(prices, days % 28)
}

// Paying one price for some periods and another for the rest is no better than the lower for all.
proof fn no_blend_is_cheaper(periods: Int, chosen: Int, price: Int, other: Int) {
  require 0 <= chosen <= periods

  claim periods * min(price, other) <= chosen * price + (periods - chosen) * other
}
