stet 55 sha384:26ddffcae810c9e652173bd82c143449b901fbec22662ef3d37be99e9c436ea6b13803723d2f2c6d0cbd96cded67af8a

// All that this program may access. If its code needs more, stet check says what to add.
limits src/main.stet
  may listen on ($HOST or 127.0.0.1):($PORT or 8080)
  may connect to $DATABASE_URL

  // One file says which rows a statement can reach. Plain SQL can reach any (stet doc POSTGRES).
  only src/access may use server/tables
  only src/reports may use src/access.shifts_of_staff, src/access.payees_for_costs
  nobody may use db.unchecked

  // Only a closing runs at read committed, since it takes the locks that that needs.
  only src/main, src/closing may use db.Db.implement

  // The library's callers are signed in before a request's body arrives, and so may have lost their
  // token since. A route takes one of access.stet's.
  nobody may use http.SignedIn.admit, http.Staff.admit, http.MaybeStaff.admit

  // A report can't get a rate and do its own sums, so it has to ask timesheets what was paid.
  only src/rates may use src/access.rates_for_pricing
  only src/access, src/rates may use src/access.rates_for_payroll, src/access.rates_of
  only src/timesheets may use src/rates.in_week
  only src/changes may use src/access.Payees.rates, src/access.Payees.rates_at_closing
  only src/changes may use src/access.rates_at_closing_for_payroll
