// Works out one week's column of the labor cost. An open week's report shows it, and a closing
// records it. Both get it here, so that closing a week changes none of its figures.
import error
import server/db { Tx }
import ./adjustments { Owed }
import ./ledger { Entry }
import ./pivot { Column }
import ./timesheets { PaidWeek }
import ./weeks { Week }

// Adds up the week's own pay, and the adjustments that it carries. Those are also passed to `keep`,
// a closed week at a time, so that a closing can record just what was counted.
pub fn column(
  edit tx: Tx,
  week: Week,
  paid: [PaidWeek],
  owed: Owed,
  keep: fn(edit Tx, Map<Int, Entry>) fails error.Error,
) -> Column {
  var costs = Column(week.first_day)
  for each in paid { costs.add(each.pay) }
  owed.each_week(edit tx, (same_tx, adjustments) => {
    keep(edit same_tx, adjustments)
    for _, adjustment in adjustments { costs.adjust(adjustment) }
  })

  costs
}
