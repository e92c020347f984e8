// Works out what's still owed for the closed weeks. The first open week carries it.
import error
import server/db { Tx }
import ./access { Payees }
import ./changes { Changed }
import ./ledger { Entry }
import ./records { Closed }
import ./timesheets
import ./weeks { Calendar }

// The closed weeks that may need adjusting, oldest first.
pub type Owed { changed_weeks: List<Changed> }

pub fn Owed.nothing() -> Owed { Owed { changed_weeks: [] } }

pub fn Owed.find(edit tx: Tx, calendar: Calendar, closed: Closed, payees: Payees) -> Owed {
  Owed { changed_weeks: changes.since_closing(edit tx, calendar, closed, payees) }
}

// Passes `visit` each week's adjustments in turn, by employee. So only one week's have to be in
// memory at a time.
pub fn Owed.each_week(
  self,
  edit tx: Tx,
  visit: fn(edit Tx, take Map<Int, Entry>) fails error.Error,
) {
  for changed in @changed_weeks {
    adjustments = for_week(edit tx, changed)
    visit(edit tx, adjustments)
  }
}

// Returns each employee's adjustments, oldest first.
pub fn Owed.by_employee(self, edit tx: Tx) -> Map<Int, List<Entry>> {
  var found = Map<Int, List<Entry>>()
  @each_week(edit tx, (_, adjustments) => {
    for id, adjustment in take adjustments { found.get_or_insert(id, []).push(adjustment) }
  })

  found
}

// Returns the adjustment of each employee who has one for that closed week.
fn for_week(edit tx: Tx, changed: Changed) -> Map<Int, Entry> {
  week = changed.week.first_day
  recorded = records.entries_for(edit tx, changed.week, changed.payees)
  paid = timesheets.paid_weeks(edit tx, changed.week, changed.payees.shifts())

  // Someone who was paid for the week may have no approved time in it now.
  var now = Map.of(recorded.keys(), id => (id, Entry.empty(week)))
  for each in paid { now[each.employee_id] = Entry.of(week, each) }

  var owed = Map<Int, Entry>()
  for id, entry in now {
    adjustment = ledger.adjustment(entry, recorded.get(id) else [])
    if not adjustment.is_empty() { owed[id] = adjustment }
  }

  owed
}
