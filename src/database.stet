// The tables. `stet test` checks every statement in the program against them.
import server/db
import server/db_rules
import server/idempotency_sql

pub type Migrations {}

// At startup the server runs any of these that it hasn't run before. To change a table, add a step
// at the end, and never edit one that has run. For a rule that spans rows, such as a total, add a
// step from server/db_rules (`stet doc SQL-RULES.checked`).
pub Migrations is db.Schema {
  steps = [
    // Another app has another id, so neither starts on the other's database. Only change it if you
    // copy this project to begin a new app.
    db.app_id("b82b7a886eb493af"),
    idempotency_sql.create_table,
    db.step(
      "create_account",
      """
        create table account (
          id bigserial primary key,
          name text not null,
          role text not null check (role in ('employee', 'payroll')),
          token_hash bytea unique);
        insert into account (name, role) values ('admin', 'payroll')
        """,
    ),
    db.step(
      "create_department",
      "create table department (id bigserial primary key, name text not null unique)",
    ),
    db.step(
      "create_supervisor",
      """
        create table supervisor (
          department_id bigint not null references department,
          account_id bigint not null references account,
          primary key (account_id, department_id));
        create index supervisor_by_department on supervisor (department_id)
        """,
    ),
    db.step(
      "create_policy",
      """
        create table calendar (
          is_only_row boolean primary key default true check (is_only_row),
          time_zone text not null,
          week_starts_on text not null);
        create table overtime_rules (
          effective_on date primary key,
          daily_threshold_minutes integer check (daily_threshold_minutes between 1 and 1440),
          weekly_threshold_minutes integer check (weekly_threshold_minutes between 1 and 10080),
          daily_multiplier numeric(4, 2) not null check (daily_multiplier between 1 and 10),
          weekly_multiplier numeric(4, 2) not null check (weekly_multiplier between 1 and 10),
          daily_warning_minutes integer not null check (daily_warning_minutes between 0 and 1440),
          weekly_warning_minutes integer not null check (weekly_warning_minutes between 0 and 10080))
        """,
    ),
    db.step(
      "create_wage_rate",
      """
        create table wage_rate (
          employee_id bigint not null references account,
          effective_on date not null,
          hourly_rate numeric(8, 2) not null check (hourly_rate between 0.01 and 100000),
          primary key (employee_id, effective_on))
        """,
    ),
    // Comparing employees as ranges lets the exclusion constraint do without an extension.
    db.step(
      "create_shift",
      """
        create table shift (
          id bigserial primary key,
          employee_id bigint not null references account,
          department_id bigint not null references department,
          starts_at timestamptz not null check (extract(epoch from starts_at) % 60 = 0),
          ends_at timestamptz not null check (extract(epoch from ends_at) % 60 = 0),
          status text not null default 'pending'
            check (status in ('pending', 'approved', 'rejected', 'voided')),
          constraint shift_length check (
            starts_at < ends_at and ends_at - starts_at <= interval '168 hours'),
          constraint minute_worked_once exclude using gist (
            int8range(employee_id, employee_id, '[]') with =,
            tstzrange(starts_at, ends_at) with &&) where (status in ('pending', 'approved')));
        create index shift_by_start on shift (starts_at, id);
        create index shift_by_employee on shift (employee_id, starts_at, id);
        create index shift_by_department on shift (department_id, starts_at, id);
        create index shift_pending on shift (employee_id) where status = 'pending'
        """,
    ),
    db.step(
      "add_decisions",
      """
        alter table shift
          add decided_by bigint references account,
          add voided_by bigint references account,
          add constraint decided_by_someone check ((status = 'pending') = (decided_by is null)),
          add constraint decided_by_another check (decided_by <> employee_id),
          add constraint voided_by_someone check ((status = 'voided') = (voided_by is not null))
        """,
    ),
    db_rules.on_update(
      "shift_moves_forward",
      "shift",
      """
        (old.status, new.status) in (
          ('pending', 'approved'), ('pending', 'rejected'), ('approved', 'voided'))
        """,
    ),
    db_rules.on_update(
      "decided_by_supervisor",
      "shift",
      """
        old.status <> 'pending' or exists (
          select 1 from supervisor
          where account_id = new.decided_by and department_id = new.department_id)
        """,
    ),
    db_rules.on_delete("decided_shift_is_kept", "shift", "old.status = 'pending'"),
    // Without these two, a write could get round the rules on who decides a shift.
    db_rules.on_insert("shift_begins_pending", "shift", "new.status = 'pending'"),
    db_rules.on_update(
      "shift_is_not_edited",
      "shift",
      """
        (new.employee_id, new.department_id, new.starts_at, new.ends_at)
          = (old.employee_id, old.department_id, old.starts_at, old.ends_at)
          and (old.status = 'pending' or new.decided_by = old.decided_by)
        """,
    ),
    db.step(
      "index_shift_by_employee_and_department",
      """
        create index concurrently if not exists shift_by_employee_and_department
        on shift (employee_id, department_id)
        """,
    ),
    db.step(
      "index_shift_refused",
      """
        create index concurrently if not exists shift_refused
        on shift (status, starts_at, id) where status in ('rejected', 'voided')
        """,
    ),
    // Two names match if they have the same key, which drops what `unicode.trim` does. Under "C",
    // `lower` only changes A to Z. Where names already match, the oldest stands for them all.
    db.step(
      "department_named_once",
      """
        create function department_key(name text) returns text language sql immutable
        return lower(btrim(name collate "C",
          U&'\\0009\\000A\\000B\\000C\\000D\\0020\\0085\\00A0\\1680\\2000\\2001\\2002\\2003'
            || U&'\\2004\\2005\\2006\\2007\\2008\\2009\\200A\\2028\\2029\\202F\\205F\\3000'));
        alter table department add is_old_twin boolean not null default false;
        update department set is_old_twin = true where exists (
          select 1 from department older
          where older.id < department.id
            and department_key(older.name) = department_key(department.name));
        create unique index department_named_once on department (department_key(name))
        where not is_old_twin
        """,
    ),
    db.step(
      "create_closed_week",
      """
        create table closed_week (
          week date primary key,
          closed_at timestamptz not null,
          closed_by bigint not null references account)
        """,
    ),
    db_rules.on_insert(
      "weeks_close_in_order",
      "closed_week",
      """
        exists (select 1 from closed_week where week = new.week - 7)
          or not exists (select 1 from closed_week where week <> new.week)
        """,
    ),
    db_rules.on_update("closed_week_is_not_edited", "closed_week", "false"),
    db_rules.on_delete("closed_week_is_kept", "closed_week", "false"),
    // A row is for the work of `week`, and is paid with the week that it's carried in. A foreign
    // key to the employee would have a closing lock every account.
    db.step(
      "create_recorded_pay",
      """
        create table recorded_pay (
          week date not null references closed_week,
          employee_id bigint not null,
          carried_in date not null references closed_week check (carried_in >= week),
          entry jsonb not null,
          lines jsonb not null,
          primary key (week, employee_id, carried_in));
        create index recorded_pay_by_statement on recorded_pay (carried_in, employee_id)
        """,
    ),
    db_rules.on_update("recorded_pay_is_not_edited", "recorded_pay", "false"),
    db_rules.on_delete("recorded_pay_is_kept", "recorded_pay", "false"),
    db.step(
      "create_recorded_cost",
      """
        create table recorded_cost (
          week date not null references closed_week,
          department_id bigint not null references department,
          cost jsonb not null,
          primary key (week, department_id))
        """,
    ),
    db_rules.on_update("recorded_cost_is_not_edited", "recorded_cost", "false"),
    db_rules.on_delete("recorded_cost_is_kept", "recorded_cost", "false"),
    // The shifts that have been approved or voided, until a closing deals with them. The trigger
    // doesn't ask which weeks are closed, since it can't see a closing that it waited for.
    db.step(
      "create_shift_change",
      """
        create table shift_change (
          employee_id bigint not null,
          starts_at timestamptz not null,
          ends_at timestamptz not null);
        create index shift_change_by_start on shift_change (starts_at);
        create function note_shift_change() returns trigger language plpgsql as $$
          begin
            insert into shift_change values (new.employee_id, new.starts_at, new.ends_at);
            return null;
          end $$;
        create trigger note_shift_change after update on shift for each row
        when ('approved' in (old.status, new.status)) execute function note_shift_change()
        """,
    ),
    // Copies of the rates and the rules as they were at the last closing.
    db.step(
      "create_copies_at_closing",
      """
        create table rate_at_closing (
          employee_id bigint not null,
          effective_on date not null,
          hourly_rate numeric(8, 2) not null,
          primary key (employee_id, effective_on));
        create table rules_at_closing (effective_on date primary key, terms text not null)
        """,
    ),
    // The name on each of a closed week's statements. A trigger records it with the pay, so that
    // it's there even if an older build closes the week.
    db.step(
      "create_recorded_name",
      """
        create table recorded_name (
          week date not null,
          employee_id bigint not null,
          name text not null,
          primary key (week, employee_id));
        create function record_names() returns trigger language plpgsql as $$
          begin
            insert into recorded_name
            select carried_in, id, name from added join account on id = employee_id
            on conflict do nothing;
            return null;
          end $$;
        create trigger record_names after insert on recorded_pay referencing new table as added
        for each statement execute function record_names()
        """,
    ),
    // Nobody could be renamed before this, so today's names are those of the earlier closings.
    db.step(
      "fill_recorded_name",
      """
        insert into recorded_name
        select carried_in, id, name from recorded_pay join account on id = employee_id
        on conflict do nothing
        """,
    ),
    db_rules.on_update("recorded_name_is_not_edited", "recorded_name", "false"),
    db_rules.on_delete("recorded_name_is_kept", "recorded_name", "false"),
    // `department_named_once` leaves out old twins. So a renaming puts in the department itself,
    // and the oldest other that has its former name. The index then refuses it if the new name
    // matches anyone's, and goes on guarding the former one.
    db.step(
      "index_renamed_twins",
      """
        create function index_renamed_twins() returns trigger language plpgsql as $$
          begin
            update department set is_old_twin = false where is_old_twin and id in (new.id, (
              select min(id) from department
              where id <> new.id and department_key(name) = department_key(old.name)));
            return null;
          end $$;
        create trigger index_renamed_twins after update of name on department
        for each row execute function index_renamed_twins()
        """,
    ),
    // `department_named_once` refuses all that this did. But this made the name a key, so a
    // renaming restarted any transaction that then referred to the department, such as a long
    // closing.
    db.step(
      "drop_department_name_key",
      "alter table department drop constraint department_name_key",
    ),
    // Whatever changes pay shares a lock, which a closing takes for itself. Locking the tables
    // would do too, but a closing would then wait for their vacuums.
    db.step(
      "closing_holds_off_changes",
      """
        create function hold_off_changes() returns trigger language plpgsql as $$
          begin
            perform pg_advisory_xact_lock(hashtext(tg_table_schema || '.closing'));
            return null;
          end $$;
        create trigger hold_off_changes after insert on closed_week
        for each statement execute function hold_off_changes()
        """,
    ),
    // A write that waits keeps a connection from everyone else. So it gives up once the closing is
    // five seconds old, and its caller gets 503. Both times are Postgres's own, which in a scene
    // `now()` isn't.
    db.step(
      "create_wait_for_closing",
      """
        create function wait_for_closing() returns trigger language plpgsql
        set lock_timeout = '5s' as $$
          declare
            lock_id int = hashtext(tg_table_schema || '.closing');
          begin
            if pg_try_advisory_xact_lock_shared(lock_id) then return null; end if;
            perform set_config('lock_timeout', greatest(1, ceil(1000 * extract(
              epoch from closing.xact_start + interval '5s' - own.query_start)))::text, true)
            from pg_locks held
              join pg_stat_activity closing using (pid)
              join pg_stat_activity own on own.pid = pg_backend_pid() and own.datid = held.database
            where held.relation = 'closed_week'::regclass and held.mode = 'RowExclusiveLock'
              and closing.xact_start is not null;
            perform pg_advisory_xact_lock_shared(lock_id);
            return null;
          end $$
        """,
    ),
    db.step(
      "shift_change_waits_for_closing",
      """
        create trigger wait_for_closing before insert on shift_change
        for each statement execute function wait_for_closing()
        """,
    ),
    db.step(
      "wage_rate_waits_for_closing",
      """
        create trigger wait_for_closing before insert or update or delete on wage_rate
        for each statement execute function wait_for_closing()
        """,
    ),
    db.step(
      "overtime_rules_wait_for_closing",
      """
        create trigger wait_for_closing before insert or update or delete on overtime_rules
        for each statement execute function wait_for_closing()
        """,
    ),
    // The shifts that are approved or voided. If it said so plainly, Postgres might read all of it
    // for one week's, whenever it believes that few are approved.
    db.step(
      "index_shift_worked",
      """
        create index concurrently if not exists shift_worked
        on shift (department_id, employee_id) where decided_by is not null and status <> 'rejected'
        """,
    ),
    db.step(
      "index_shift_change_by_employee",
      """
        create index concurrently if not exists shift_change_by_employee
        on shift_change (employee_id, starts_at)
        """,
    ),
  ]
}
