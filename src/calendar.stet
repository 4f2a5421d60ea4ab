// The dates that the service takes.
import error
import settings
import time { Date }
import zone { Zone }

pub type WorkDate = Date where 2000 <= it.year <= 2099

// A WorkDate as a count of days since 1970, which is how the rules see it.
pub type Day = Int where 10_957 <= it <= 47_481

pub fn day_of(date: WorkDate) -> Day { date.day_number() }
pub fn date_of(day: Day) -> Date { Date.from_day_number(day) }

expect Date.of(2000, 1, 1).map(date => day_of(date)) == 10_957
expect Date.of(2099, 12, 31).map(date => day_of(date)) == 47_481

// The date at the yard.
pub fn today() -> WorkDate {
  date = settings.Given<Zone>.get().to_local(Clock.now()).date
  WorkDate.of(date) else panic("the clock is in this century")
}

// A request's date, which is today if it's left out. Nothing is recorded or billed ahead of time.
pub fn today_or_earlier(given: WorkDate?) -> WorkDate {
  date = given else return today()
  if date > today() {
    fail error.new(422, "That date is in the future.", code: "future_date")
  }

  date
}
