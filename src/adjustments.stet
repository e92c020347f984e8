// Works out what's still owed for the closed weeks. The first open week carries it.
import server/db { Tx }
import ./access { Payees }
import ./changes { Changed }
import ./ledger { Entry }
import ./records { Closed }
import ./timesheets
import ./weeks { Calendar }

// Returns the adjustment of each employee who has one for that closed week.
pub fn for_week(edit tx: Tx, changed: Changed) -> Map<Int, Entry> {
  week = changed.week.first_day
  recorded = records.entries_for(edit tx, changed.week, changed.payees)
  paid = timesheets.paid_weeks(edit tx, changed.week, changed.payees.shifts())

  // Someone who was paid for the week may have no approved time in it now.
  var now = Map.of(recorded.keys(), id => (id, Entry.empty(week)))
  for each in paid { now[each.employee_id] = Entry.of(week, each) }

  var owed = Map<Int, Entry>()
  for id, entry in now {
    adjustment = ledger.adjustment(entry, recorded.get(id) else [])
    if not adjustment.is_empty() { owed[id] = adjustment }
  }

  owed
}

// Returns each employee's adjustments, oldest first.
pub fn by_employee(
  edit tx: Tx,
  calendar: Calendar,
  closed: Closed,
  payees: Payees,
) -> Map<Int, List<Entry>> {
  var owed = Map<Int, List<Entry>>()
  for changed in changes.since_closing(edit tx, calendar, closed, payees) {
    for id, adjustment in for_week(edit tx, changed) { owed.get_or_insert(id, []).push(adjustment) }
  }

  owed
}
