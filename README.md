# Overtime by Department

A timesheet service on Postgres. It sorts approved minutes into regular and overtime pay, and shares each employee's premium among the departments that used their hours.
