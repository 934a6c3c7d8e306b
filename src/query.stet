// Turns what a query touched into the scope that it needs.
import time
import tzdata
import zone
import ./scope { Days, History }

// The job board's days begin and end in Sydney, whichever state a row is about.
const business_zone: zone.Zone = tzdata.load("Australia/Sydney") else panic("tzdata has Sydney")

// `earliest` is the start of the query's range of dates, or none if it has no start.
pub fn history_needed(earliest: time.Date?, ran_at: Moment) -> History {
  history_between(earliest, business_zone.to_local(ran_at).date)
}

fn history_between(earliest: time.Date?, today: time.Date) -> History {
  first_day = earliest else return :all
  if first_day >= today { :days(0) } else { :days(time.days_between(first_day, today)) }
}
