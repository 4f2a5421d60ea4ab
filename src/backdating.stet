// Who may give a ticket a date before today. The office may give it any.
import error
import ./access { Site }
import ./calendar { WorkDate }
import ./tickets { Kind }

const max_days_late = 28

pub fn check_date(site: Site, kind: Kind, date: WorkDate) {
  if site.is_office() { return }
  days_late = calendar.day_of(calendar.today()) - calendar.day_of(date)
  match kind {
    :delivery | :pickup => if days_late > max_days_late {
      fail backdated("enter a delivery or a pickup that's more than {max_days_late} days old")
    }
    // These stop and restart rent, so nobody else can choose their date.
    :notice => if days_late > 0 { fail backdated("give a notice an earlier date") }
    :withdrawal | :failed_collection => if days_late > 0 {
      fail backdated("cancel a notice as of an earlier date")
    }
    :count => {}      // It has its pickup's date, so the yard may enter one however old that is.
    :write_off => {}  // Only the office enters one.
  }
}

fn backdated(action: error.Sentence) -> error.Error {
  error.new(403, "Only the office can {action}.", code: "backdated")
}
