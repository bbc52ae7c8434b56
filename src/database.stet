// The tables, and the rules that the database enforces on every write.
//
// The migrations below are a history, in which some steps undo earlier ones. This lists what's in
// force once they have all run, apart from keys, foreign keys and `not null`. To read a rule, find
// the last step that has its name.
//
// account       admin_token_is_a_setting           account 1 has no stored token
// telescope     telescope_name                     no two names have the same `name_key`
// position      position_name                      nor do two on one telescope
//               position_is_kept                   it's never deleted
//               position_keeps_its_telescope       or moved
//               calibration_job_follows_setting    the job changes with `needs_calibration`
// part          part_serial                        no two have the same model and serial, by key
// installation  one_part_per_position              a position has one current installation at most
//               one_position_per_part              and so does a part
//               installed_part_is_compatible       the position accepts the part's model
//               installation_gets_its_checks       it begins with the jobs that its position needs
//               installation_only_ends             it never resumes, or changes part or position
//               installation_is_kept               it's never deleted
//               installing_voids_waivers           it begins with no waiver active at its position
//               removing_voids_waivers             and ends with none
// job           job_has_one_subject                it's about a part, a position or an installation
//               fault_outlasts_swaps               a fault isn't of an installation, or canceled
//               job_only_closes                    an update closes it, and doesn't move it
//               job_keeps_its_kind                 or change its kind
//               job_is_kept                        it's never deleted
//               open_check_is_of_current_part      no check stays open once its part is removed
//               needed_check_is_not_canceled       no update cancels one that's still needed
//               calibration_job_needs_calibration  no update marks it done with no calibration
// calibration   calibration_is_final               it's never edited
//               calibration_is_kept                or deleted
// schedule      schedule_has_one_subject           it's about a part or a position
//               schedule_keeps_its_subject         which never changes
//               due_time_moves_with_a_service      only a service moves its due time
//               schedule_is_kept                   it's never deleted
// service       service_ends_its_waiver            it leaves its schedule with no active waiver
// waiver        waiver_has_one_record              it's about a job, a schedule or a calibration
//               one_waiver_per_job                 each of which has one unended waiver at most
//               one_waiver_per_schedule
//               one_waiver_per_calibration
//               waiver_is_short                    it lasts 168 hours at most
//               waiver_ending_is_whole             an ending has its time, and who withdrew it
//               waiver_only_ends                   nothing else is edited, and nothing once it ends
//               waiver_is_kept                     it's never deleted
import server/db
import server/db_rules
import server/idempotency_sql
import ./access

pub type Migrations {}

// At startup the server runs any steps that it hasn't run before. Each list below is all the steps
// of one release. To change a table, add a list at the end, and never edit a step that has run.
pub Migrations is db.Schema {
  plain = access.functions
  steps = with_dashes_and_sigma
}

// ## The tables and their first rules

pub const first_release: List<db.Step> = [
  // Another app has another id, so neither starts on the other's database. Only change it if you
  // copy this project to begin a new app.
  db.app_id("5f431e42dfb2a346"),
  idempotency_sql.create_table,
  db.step(
    "create_account",
    """
      create table account (
        id bigserial primary key,
        name text not null,
        role text not null,
        token_hash bytea unique);
      insert into account (name, role) values ('admin', 'admin')
      """,
  ),
  // rekey_telescope_name makes the index that's now in force.
  db.step(
    "create_telescope",
    """
      create table telescope (id bigserial primary key, name text not null);
      create unique index telescope_name on telescope (lower(name))
      """,
  ),
  // rekey_position_name makes the index that's now in force.
  db.step(
    "create_position",
    """
      create table position (
        id bigserial primary key,
        telescope_id bigint not null references telescope,
        name text not null,
        accepts text[] not null,
        checks text[] not null,
        needs_calibration boolean not null,
        may_be_empty boolean not null);
      create unique index position_name on position (telescope_id, lower(name))
      """,
  ),
  // rekey_part_serial makes the index that's now in force.
  db.step(
    "create_part",
    """
      create table part (id bigserial primary key, model text not null, serial text not null);
      create unique index part_serial on part (lower(serial), lower(model))
      """,
  ),
  // time_swap changes the default of recorded_at.
  db.step(
    "create_swap",
    """
      create table swap (
        id bigserial primary key,
        note text not null,
        recorded_by bigint not null references account,
        recorded_at timestamptz not null default now());
      create table installation (
        id bigserial primary key,
        position_id bigint not null references position,
        part_id bigint not null references part,
        installed_in_swap bigint not null references swap,
        removed_in_swap bigint references swap);
      create unique index one_part_per_position on installation (position_id)
        where removed_in_swap is null;
      create unique index one_position_per_part on installation (part_id)
        where removed_in_swap is null;
      create index installation_by_position on installation (position_id, id);
      create index installation_by_part on installation (part_id, id)
      """,
  ),
  db_rules.always(
    "installed_part_is_compatible",
    "installation",
    """
      removed_in_swap is not null or exists (
        select 1 from position, part
        where position.id = installation.position_id and part.id = installation.part_id
          and part.model = any(position.accepts))
      """,
    message: "A position has to accept the model of the part that it holds.",
  ),
  db_rules.on_update(
    "installation_only_ends",
    "installation",
    """
      old.removed_in_swap is null
        and new.position_id = old.position_id and new.part_id = old.part_id
      """,
  ),
  // add_checks adds two columns and replaces job_has_one_subject. time_job changes the default of
  // opened_at.
  db.step(
    "create_job",
    """
      create table job (
        id bigserial primary key,
        title text not null,
        note text not null default '',
        part_id bigint references part,
        position_id bigint references position,
        blocks boolean not null,
        state text not null default 'open',
        opened_by bigint not null references account,
        opened_at timestamptz not null default now(),
        closed_by bigint references account,
        closed_at timestamptz,
        resolution text,
        constraint job_has_one_subject check (num_nonnulls(part_id, position_id) = 1));
      create index job_by_part on job (part_id, state);
      create index job_by_position on job (position_id, state);
      create index job_by_state on job (state, id)
      """,
  ),
  db_rules.on_update(
    "job_only_closes",
    "job",
    """
      old.state = 'open' and new.state <> 'open'
        and new.part_id is not distinct from old.part_id
        and new.position_id is not distinct from old.position_id
      """,
  ),
  db_rules.on_delete("job_is_kept", "job", "false"),
  db.step(
    "add_checks",
    """
      alter table job
        add column kind text not null default 'fault',
        add column installation_id bigint references installation,
        drop constraint job_has_one_subject,
        add constraint job_has_one_subject
          check (num_nonnulls(part_id, position_id, installation_id) = 1),
        add constraint fault_outlasts_swaps
          check (kind <> 'fault' or (installation_id is null and state <> 'canceled'));
      create index job_by_installation on job (installation_id, state)
      """,
  ),
  db_rules.always(
    "open_check_is_of_current_part",
    "job",
    """
      state <> 'open' or not exists (
        select 1 from installation
        where installation.id = job.installation_id and removed_in_swap is not null)
      """,
  ),
  // time_calibration changes the default of recorded_at.
  db.step(
    "create_calibration",
    """
      create table calibration (
        id bigserial primary key,
        installation_id bigint not null references installation,
        note text not null,
        valid_until timestamptz,
        recorded_by bigint not null references account,
        recorded_at timestamptz not null default now());
      create index calibration_by_installation on calibration (installation_id, id)
      """,
  ),
  db_rules.on_update("calibration_is_final", "calibration", "false"),
  db.step(
    "create_schedule",
    """
      create table schedule (
        id bigserial primary key,
        title text not null,
        part_id bigint references part,
        position_id bigint references position,
        every_days integer not null,
        due_at timestamptz not null,
        blocks boolean not null,
        retired_by bigint references account,
        retired_at timestamptz,
        constraint schedule_has_one_subject check (num_nonnulls(part_id, position_id) = 1));
      create index schedule_by_part on schedule (part_id);
      create index schedule_by_position on schedule (position_id);
      create table service (
        id bigserial primary key,
        schedule_id bigint not null references schedule,
        note text not null,
        recorded_by bigint not null references account,
        recorded_at timestamptz not null default now());
      create index service_by_schedule on service (schedule_id, id)
      """,
  ),
  db_rules.on_update("job_keeps_its_kind", "job", "new.kind = old.kind"),
  db_rules.on_delete("schedule_is_kept", "schedule", "false"),
  db_rules.on_update(
    "schedule_keeps_its_subject",
    "schedule",
    """
      new.part_id is not distinct from old.part_id
        and new.position_id is not distinct from old.position_id
      """,
  ),
  // now() is when the transaction began, so this finds a service that's saved with the change.
  db_rules.on_update(
    "due_time_moves_with_a_service",
    "schedule",
    """
      new.due_at = old.due_at or exists (
        select 1 from service where service.schedule_id = new.id and service.recorded_at = now())
      """,
  ),
  db_rules.on_delete("calibration_is_kept", "calibration", "false"),
  db_rules.on_delete("installation_is_kept", "installation", "false"),
  db_rules.on_delete("position_is_kept", "position", "false"),
  db_rules.on_update(
    "position_keeps_its_telescope",
    "position",
    "new.telescope_id = old.telescope_id",
  ),
  db_rules.on_insert(
    "installation_gets_its_checks",
    "installation",
    """
      exists (
        select 1 from position
        where position.id = new.position_id
          and position.checks <@ array(
            select title from job
            where installation_id = new.id and state = 'open' and kind = 'check' and blocks)
          and position.needs_calibration = exists (
            select 1 from job
            where installation_id = new.id and state = 'open' and kind = 'calibration' and blocks))
      """,
  ),
  // This is no longer in force. needed_check_is_not_canceled takes its place.
  db_rules.on_update(
    "check_is_canceled_by_removal",
    "job",
    """
      new.state <> 'canceled' or not exists (
        select 1 from installation where id = old.installation_id and removed_in_swap is null)
      """,
  ),
  db_rules.on_update(
    "calibration_job_needs_calibration",
    "job",
    """
      old.kind <> 'calibration' or new.state = 'canceled'
        or exists (select 1 from calibration where installation_id = old.installation_id)
      """,
  ),
]

// ## Names that read the same, account 1's token, and the times of records

const with_name_keys = first_release + [
  // Two names have the same key if they read the same. It ignores invisible characters (Unicode's
  // default ignorables), how an accent was typed, the kind and number of spaces, and case.
  // key_dashes_and_sigma renames this to basic_name_key, and wraps it in a new name_key.
  db.step(
    "create_name_key",
    """
      create function name_key(name text) returns text language sql immutable strict
      return lower(btrim(regexp_replace(
        normalize(regexp_replace(name,
          '[\\u00ad\\u034f\\u061c\\u115f\\u1160\\u17b4\\u17b5\\u180b-\\u180f\\u200b-\\u200f'
            || '\\u202a-\\u202e\\u2060-\\u206f\\u3164\\ufe00-\\ufe0f\\ufeff\\uffa0\\ufff0-\\ufff8'
            || '\\U0001bca0-\\U0001bca3\\U0001d173-\\U0001d17a\\U000e0000-\\U000e0fff]',
          '', 'g'), nfkc),
        '[ \\u0009-\\u000d\\u0085\\u1680\\u2028\\u2029]+', ' ', 'g')))
      """,
  ),
  // These three mark any duplicates that are stored already, which would stop the new index.
  // The rekey_ steps make each of these indexes again.
  db.step(
    "key_telescope_name",
    """
      update telescope set name = left(name, 68) || ' (duplicate ' || id || ')'
        where id not in (select min(id) from telescope group by name_key(name));
      drop index telescope_name;
      create unique index telescope_name on telescope (name_key(name))
      """,
  ),
  db.step(
    "key_position_name",
    """
      update position set name = left(name, 68) || ' (duplicate ' || id || ')'
        where id not in (select min(id) from position group by telescope_id, name_key(name));
      drop index position_name;
      create unique index position_name on position (telescope_id, name_key(name))
      """,
  ),
  db.step(
    "key_part_serial",
    """
      update part set serial = left(serial, 68) || ' (duplicate ' || id || ')'
        where id not in (select min(id) from part group by name_key(serial), name_key(model));
      drop index part_serial;
      create unique index part_serial on part (name_key(serial), name_key(model))
      """,
  ),
  // A second token for account 1 would outlast a change of ADMIN_TOKEN.
  db.step(
    "admin_token_is_a_setting",
    """
      update account set token_hash = null where id = 1;
      alter table account
        add constraint admin_token_is_a_setting check (id <> 1 or token_hash is null)
      """,
  ),
  // now() is when the transaction began, which can be earlier than a record that it then reads.
  // A service keeps it, for the rule due_time_moves_with_a_service.
  db.step("time_swap", "alter table swap alter recorded_at set default clock_timestamp()"),
  db.step("time_job", "alter table job alter opened_at set default clock_timestamp()"),
  db.step(
    "time_calibration",
    "alter table calibration alter recorded_at set default clock_timestamp()",
  ),
]

// ## The job to calibrate follows its position's setting

const with_calibration_setting = with_name_keys + [
  // This isn't an `always` rule, since an earlier release left jobs that don't follow the
  // setting.
  db_rules.on_update(
    "calibration_job_follows_setting",
    "position",
    """
      new.needs_calibration = old.needs_calibration or not exists (
        select 1 from installation
        where position_id = new.id and removed_in_swap is null
          and exists (
            select 1 from job
            where installation_id = installation.id and kind = 'calibration' and state = 'open')
          <> (new.needs_calibration and not exists (
            select 1 from calibration where installation_id = installation.id)))
      """,
  ),
  db_rules.on_update(
    "needed_check_is_not_canceled",
    "job",
    """
      new.state <> 'canceled' or not exists (
        select 1 from installation, position
        where installation.id = old.installation_id and installation.removed_in_swap is null
          and position.id = installation.position_id
          and (old.kind <> 'calibration' or position.needs_calibration))
      """,
  ),
  db_rules.drop("check_is_canceled_by_removal"),
]

// ## Waivers

pub const with_waivers = with_calibration_setting + [
  db.step(
    "create_waiver",
    """
      create table waiver (
        id bigserial primary key,
        job_id bigint references job,
        schedule_id bigint references schedule,
        calibration_id bigint references calibration,
        position_id bigint not null references position,
        until timestamptz not null,
        reason text not null,
        granted_by bigint not null references account,
        granted_at timestamptz not null default clock_timestamp(),
        ending text,
        ended_at timestamptz,
        withdrawn_by bigint references account,
        constraint waiver_has_one_record
          check (num_nonnulls(job_id, schedule_id, calibration_id) = 1),
        constraint waiver_is_short check (until <= granted_at + interval '168 hours'),
        constraint waiver_ending_is_whole check (
          ending <> 'active' and (ending is null) = (ended_at is null)
            and (ending is not distinct from 'withdrawn') = (withdrawn_by is not null)));
      create unique index one_waiver_per_job on waiver (job_id) where ending is null;
      create unique index one_waiver_per_schedule on waiver (schedule_id) where ending is null;
      create unique index one_waiver_per_calibration on waiver (calibration_id)
        where ending is null;
      create index waiver_by_position on waiver (position_id, id);
      create index unended_waiver_by_position on waiver (position_id, until) where ending is null
      """,
  ),
  db_rules.on_delete("waiver_is_kept", "waiver", "false"),
  db_rules.on_update(
    "waiver_only_ends",
    "waiver",
    """
      old.ending is null
        and (new.job_id, new.schedule_id, new.calibration_id, new.position_id, new.until,
          new.reason, new.granted_by, new.granted_at)
        is not distinct from (old.job_id, old.schedule_id, old.calibration_id, old.position_id,
          old.until, old.reason, old.granted_by, old.granted_at)
      """,
  ),
  // Otherwise the waiver would excuse the next service too. A job that's done and a calibration
  // that's superseded never block again, so they need no such rule.
  db_rules.on_insert(
    "service_ends_its_waiver",
    "service",
    """
      not exists (
        select 1 from waiver
        where schedule_id = new.schedule_id and ending is null and until > clock_timestamp())
      """,
  ),
  db_rules.on_insert(
    "installing_voids_waivers",
    "installation",
    """
      not exists (
        select 1 from waiver
        where position_id = new.position_id and ending is null and until > clock_timestamp())
      """,
  ),
  db_rules.on_update(
    "removing_voids_waivers",
    "installation",
    """
      not exists (
        select 1 from waiver
        where position_id = new.position_id and ending is null and until > clock_timestamp())
      """,
  ),
]

// ## Dashes and sigmas in names

const with_dashes_and_sigma = with_waivers + [
  // These dashes count as a hyphen, and a final sigma as any other. An index keeps to the
  // function that it was made with, so it's right until its own step replaces it.
  db.step(
    "key_dashes_and_sigma",
    """
      alter function name_key rename to basic_name_key;
      create function name_key(name text) returns text language sql immutable strict
      return translate(basic_name_key(name),
        U&'\\2010\\2011\\2012\\2013\\2014\\2015\\2212\\03c2', U&'-------\\03c3')
      """,
  ),
  // These mark duplicates as before. They go round again if a marked name is itself taken.
  db.step(
    "rekey_telescope_name",
    """
      drop index telescope_name;
      do $$ begin for kept in reverse 68..0 loop
        update telescope set name = left(name, kept) || ' (duplicate ' || id || ')'
          where exists (select 1 from telescope earlier where earlier.id < telescope.id
            and name_key(earlier.name) = name_key(telescope.name));
        exit when not found;
      end loop; end $$;
      create unique index telescope_name on telescope (name_key(name))
      """,
  ),
  // Postgres won't index a table while one of its rules is still waiting to be checked.
  db.step(
    "rekey_position_name",
    """
      set constraints all immediate;
      drop index position_name;
      do $$ begin for kept in reverse 68..0 loop
        update position set name = left(name, kept) || ' (duplicate ' || id || ')'
          where exists (select 1 from position earlier where earlier.id < position.id
            and earlier.telescope_id = position.telescope_id
            and name_key(earlier.name) = name_key(position.name));
        exit when not found;
      end loop; end $$;
      create unique index position_name on position (telescope_id, name_key(name))
      """,
  ),
  db.step(
    "rekey_part_serial",
    """
      drop index part_serial;
      do $$ begin for kept in reverse 68..0 loop
        update part set serial = left(serial, kept) || ' (duplicate ' || id || ')'
          where exists (select 1 from part earlier where earlier.id < part.id
            and name_key(earlier.serial) = name_key(part.serial)
            and name_key(earlier.model) = name_key(part.model));
        exit when not found;
      end loop; end $$;
      create unique index part_serial on part (name_key(serial), name_key(model))
      """,
  ),
]
