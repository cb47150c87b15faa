// Ages and calendar dates.
import time { Date }

// Whether someone born on `born` has lived `months` whole months by `date`. If a month has no such
// day as their birthday, they complete it on the first of the next month.
pub spec fn has_reached(born: Date, months: Int, date: Date) -> Bool {
  due = born.year * 12 + born.month + months
  current = date.year * 12 + date.month
  current > due or (current == due and date.day >= born.day)
}

// Returns the age in whole months, or none if `date` is before the birth.
pub fn in_months(born: Date, date: Date) -> Int? {
  claim (result is none) == (date < born)
  claim if result is some(months) {
    months >= 0 and has_reached(born, months, date) and not has_reached(born, months + 1, date)
  }

  // Nobody is counted a year older before their birthday.
  claim if result is some(months) and (date.month, date.day) < (born.month, born.day) {
    months / 12 < date.year - born.year
  }

  if date < born { none } else { born.months_until(date) }
}

// Dates come from the teacher's calendar, whose time zone we don't know. So a date is in the future
// only if it hasn't begun anywhere.
pub fn is_in_future(date: Date, now: Moment) -> Bool { date > time.date(now + 14h) }
