// What has been recorded of the closed weeks. None of it ever changes.
import sql { Row }
import time { Date }
import server/db { Tx }
import ./access
import ./weeks { Week }

// The first days of the first and last closed weeks. Every week between them is closed too.
pub data Closed is Row { first: Date, last: Date }

// Returns none if no week is closed.
pub fn closed(edit tx: Tx) -> Closed? {
  tx.one<Closed>("""
    select earliest.week as first, latest.week as last
    from (select week from {access.closed_weeks()} order by week limit 1) earliest,
      (select week from {access.closed_weeks()} order by week desc limit 1) latest
    """)
}

pub fn Closed.has(self, week: Week) -> Bool { @first <= week.first_day <= @last }

// Whether that's the first open week.
pub fn Closed.is_followed_by(self, week: Week) -> Bool {
  time.days_between(@last, week.first_day) == 7
}
