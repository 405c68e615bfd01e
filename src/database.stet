// The tables, and the constraints that hold whichever route or copy of the server writes.
import server/db
import server/db_rules
import server/idempotency_sql

pub type Migrations {}

// At startup the server runs any of these that it hasn't run before. To change a table, add a step
// at the end, and never edit one that has run.
pub Migrations is db.Schema {
  steps = [
    // Another app has another id, so neither starts on the other's database. Only change it if you
    // copy this project to begin a new app.
    db.app_id("e172c8f2846d7538"),
    idempotency_sql.create_table,
    db.step(
      "create_account",
      """
        create table account (
          id bigserial primary key,
          name text not null,
          role text not null check (role in ('mechanic', 'dispatcher', 'supervisor', 'admin')),
          token_hash bytea unique);
        insert into account (name, role) values ('admin', 'admin')
        """,
    ),
    db.step(
      "create_tram",
      """
        create table tram (id bigserial primary key, number text not null);
        create unique index tram_by_number on tram (upper(number));

        create table position (
          id bigserial primary key,
          tram_id bigint not null references tram,
          name text not null,
          kind text not null,
          is_required boolean not null);
        create unique index position_by_name on position (tram_id, upper(name))
        """,
    ),
    db.step(
      "create_part",
      """
        create table part (
          id bigserial primary key,
          serial text not null,
          kind text not null,
          limit_km numeric(12, 3) not null check (limit_km > 0),
          prior_km numeric(12, 3) not null check (prior_km >= 0));
        create unique index part_by_serial on part (upper(serial))
        """,
    ),
    db.step(
      "create_swap",
      """
        create table swap (
          id bigserial primary key,
          position_id bigint not null references position,
          happened_at timestamptz not null,
          off_part_id bigint references part,
          on_part_id bigint references part,
          is_out_of_order boolean not null,
          recorded_by bigint not null references account,
          recorded_at timestamptz not null,
          voided_by bigint references account,
          voided_at timestamptz,
          void_reason text,
          check (num_nulls(voided_by, voided_at, void_reason) in (0, 3)),
          check (off_part_id is not null or on_part_id is not null));
        create index swap_by_position on swap (position_id, happened_at)
        """,
    ),
    // An id is compared as a range of one number, so that no extension has to be installed.
    db.step(
      "create_fitting",
      """
        create table fitting (
          swap_id bigint primary key references swap,
          position_id bigint not null references position,
          part_id bigint not null references part,
          fitted_at timestamptz not null,
          removed_at timestamptz check (removed_at > fitted_at),
          constraint part_in_one_position exclude using gist (
            int8range(part_id, part_id, '[]') with =, tstzrange(fitted_at, removed_at) with &&),
          constraint position_has_one_part exclude using gist (
            int8range(position_id, position_id, '[]') with =, tstzrange(fitted_at, removed_at) with &&));
        create index fitting_by_part on fitting (part_id, fitted_at);
        create index fitting_by_position on fitting (position_id, removed_at)
        """,
    ),
    db.step(
      "create_run",
      """
        create table run (
          id bigserial primary key,
          tram_id bigint not null references tram,
          started_at timestamptz not null,
          ended_at timestamptz not null,
          km numeric(7, 3) not null check (km between 0 and 5000),
          recorded_by bigint not null references account,
          recorded_at timestamptz not null,
          voided_by bigint references account,
          voided_at timestamptz,
          void_reason text,
          check (num_nulls(voided_by, voided_at, void_reason) in (0, 3)),
          check (started_at < ended_at and ended_at - started_at <= interval '25 hours'),
          constraint runs_never_overlap exclude using gist (
            int8range(tram_id, tram_id, '[]') with =, tstzrange(started_at, ended_at) with &&)
            where (voided_at is null));
        create index run_by_tram on run (tram_id, started_at, id);
        create index run_to_sum on run (tram_id, started_at) include (ended_at, km)
          where voided_at is null
        """,
    ),
    db.step(
      "create_release",
      """
        create table release (
          id bigserial primary key,
          tram_id bigint not null references tram,
          released_by bigint not null references account,
          released_at timestamptz not null);
        create index release_by_tram on release (tram_id, id)
        """,
    ),
    db.step(
      "create_part_correction",
      """
        create table part_correction (
          id bigserial primary key,
          part_id bigint not null references part,
          old_kind text not null,
          old_limit_km numeric(12, 3) not null,
          old_prior_km numeric(12, 3) not null,
          reason text not null,
          corrected_by bigint not null references account,
          corrected_at timestamptz not null);
        create index part_correction_by_part on part_correction (part_id, id)
        """,
    ),
    // A swap of the wrong kind is refused before this. It's for a kind that's corrected afterward.
    db_rules.always(
      "kinds_match",
      "fitting",
      """
        (select kind from part where id = fitting.part_id)
          = (select kind from position where id = fitting.position_id)
        """,
      message: "The kind of a part or a position can't change once it has had a fitting.",
    ),
    // Totals and both exclusion constraints go by the fittings. These three rules make those
    // exactly what `fittings.rebuild` would leave, so a change to the swaps that skips it can't
    // commit.
    db_rules.always(
      "fitting_has_its_swap",
      "fitting",
      """
        exists (select 1 from swap
          where swap.id = fitting.swap_id and swap.voided_at is null
            and swap.position_id = fitting.position_id and swap.on_part_id = fitting.part_id
            and swap.happened_at = fitting.fitted_at)
        and fitting.removed_at is not distinct from (select min(later.happened_at) from swap later
          where later.position_id = fitting.position_id and later.voided_at is null
            and later.happened_at > fitting.fitted_at)
        """,
    ).ignorable(),
    db_rules.always(
      "swap_has_its_fitting",
      "swap",
      """
        swap.voided_at is not null or swap.on_part_id is null
          or exists (select 1 from fitting where fitting.swap_id = swap.id)
        """,
    ).ignorable(),
    db_rules.always(
      "swap_follows_on",
      "swap",
      """
        swap.voided_at is not null or (
          not exists (select 1 from swap other
            where other.position_id = swap.position_id and other.voided_at is null
              and other.happened_at = swap.happened_at and other.id <> swap.id)
          and (swap.is_out_of_order or swap.off_part_id is not distinct from (
            select earlier.on_part_id from swap earlier
            where earlier.position_id = swap.position_id and earlier.voided_at is null
              and earlier.happened_at < swap.happened_at
            order by earlier.happened_at desc limit 1)))
        """,
    ).ignorable(),
    // Nothing is erased. A tram needs no rule of its own, since its positions refer to it.
    db_rules.on_delete("position_is_kept", "position", "false").ignorable(),
    db_rules.on_delete("part_is_kept", "part", "false").ignorable(),
    db_rules.on_delete("swap_is_kept", "swap", "false").ignorable(),
    db_rules.on_delete("run_is_kept", "run", "false").ignorable(),
    db_rules.on_delete("correction_is_kept", "part_correction", "false").ignorable(),
    db_rules.on_update("correction_is_final", "part_correction", "false").ignorable(),
    // These tables' checks see to it that a void row also says who voided it, and why.
    db_rules.on_update(
      "swap_is_only_voided",
      "swap",
      """
        old.voided_at is null and new.voided_at is not null
        and (new.id, new.position_id, new.happened_at, new.off_part_id, new.on_part_id,
            new.is_out_of_order, new.recorded_by, new.recorded_at)
          is not distinct from (old.id, old.position_id, old.happened_at, old.off_part_id,
            old.on_part_id, old.is_out_of_order, old.recorded_by, old.recorded_at)
        """,
    ).ignorable(),
    db_rules.on_update(
      "run_is_only_voided",
      "run",
      """
        old.voided_at is null and new.voided_at is not null
        and (new.id, new.tram_id, new.started_at, new.ended_at, new.km,
            new.recorded_by, new.recorded_at)
          = (old.id, old.tram_id, old.started_at, old.ended_at, old.km,
            old.recorded_by, old.recorded_at)
        """,
    ).ignorable(),
    // A part's latest correction has to hold what the update replaced. An earlier transaction's
    // can't stand in for it, since the second rule makes that one differ from the stored part.
    db_rules.on_update(
      "part_change_has_correction",
      "part",
      """
        new.id = old.id and new.serial = old.serial
        and (select (old_kind, old_limit_km, old_prior_km) = (old.kind, old.limit_km, old.prior_km)
          from part_correction where part_id = old.id order by id desc limit 1)
        """,
    ).ignorable(),
    db_rules.on_insert(
      "correction_changes_part",
      "part_correction",
      """
        (select (kind, limit_km, prior_km) <> (new.old_kind, new.old_limit_km, new.old_prior_km)
          from part where id = new.part_id)
        """,
    ).ignorable(),
    // A part that comes off a position was there until then. If that swap is out of order there may
    // be no fitting to say so, and part_in_one_position can't see it. These rules only judge what's
    // written, so that a database that already has such a swap still starts, and can be corrected.
    db.step(
      "index_swap_by_removal",
      "create index concurrently if not exists swap_by_removal on swap (off_part_id, happened_at)",
    ),
    db_rules.on_insert(
      "removal_in_one_position",
      "swap",
      """
        new.voided_at is not null or (
          not exists (select 1 from fitting
            where fitting.part_id = new.off_part_id and fitting.position_id <> new.position_id
              and tstzrange(fitting.fitted_at, fitting.removed_at, '(]') @> new.happened_at)
          and not exists (select 1 from swap other
            where other.off_part_id = new.off_part_id and other.position_id <> new.position_id
              and other.voided_at is null and other.happened_at = new.happened_at))
        """,
    ).ignorable(),
    db_rules.on_insert("new_fitting_spans_no_removal", "fitting", spans_no_removal).ignorable(),
    db_rules.on_update("changed_fitting_spans_no_removal", "fitting", spans_no_removal).ignorable(),
    // It's null in a release that was saved before these were kept.
    db.step("add_release_empty_positions", "alter table release add column empty_positions text[]"),
    // These are null in a release that has no duty.
    db.step(
      "add_release_duty",
      """
        alter table release
          add column starts_at timestamptz,
          add column ends_at timestamptz,
          add column km numeric(7, 3) check (km between 0 and 5000),
          add column cancelled_by bigint references account,
          add column cancelled_at timestamptz,
          add column cancel_reason text,
          add check (num_nulls(starts_at, ends_at, km) in (0, 3)),
          add check (num_nulls(cancelled_by, cancelled_at, cancel_reason) in (0, 3)),
          add check (starts_at < ends_at and ends_at - starts_at <= interval '25 hours'),
          add check (starts_at is not null or cancelled_at is null),
          add constraint duties_never_overlap exclude using gist (
            int8range(tram_id, tram_id, '[]') with =, tstzrange(starts_at, ends_at) with &&)
            where (starts_at is not null and cancelled_at is null);
        create index duty_by_tram on release (tram_id, starts_at)
          where starts_at is not null and cancelled_at is null
        """,
    ),
    // The releases that a run names. They stay when it's voided, but no longer count. The next
    // rules tie every table to one `tram_id`, or all of the fleet's runs and releases would take
    // turns.
    db.step(
      "create_settlement",
      """
        create table settlement (
          id bigserial primary key,
          run_id bigint not null references run,
          release_id bigint not null references release,
          tram_id bigint not null,
          unique (run_id, release_id));
        create index settlement_by_release on settlement (release_id)
        """,
    ),
    db_rules.always(
      "settlement_has_its_duty",
      "settlement",
      """
        exists (select 1 from run, release
          where run.id = settlement.run_id and release.id = settlement.release_id
            and run.tram_id = settlement.tram_id and release.tram_id = settlement.tram_id
            and release.starts_at < run.ended_at and run.started_at < release.ends_at
            and (release.cancelled_at is null or run.voided_at is not null))
        """,
    ).ignorable(),
    db_rules.on_delete("settlement_is_kept", "settlement", "false").ignorable(),
    db_rules.on_update("settlement_is_final", "settlement", "false").ignorable(),
    // Nearly every duty is settled, so finding the rest from the settlements would take too long.
    // It has a copy of each, since releases that read their own table would conflict with each
    // other. The rules make this table exactly what `duties.refresh` would leave.
    db.step(
      "create_outstanding",
      """
        create table outstanding (
          release_id bigint primary key references release,
          tram_id bigint not null,
          starts_at timestamptz not null,
          ends_at timestamptz not null,
          km numeric(7, 3) not null);
        create index outstanding_by_tram on outstanding (tram_id)
        """,
    ),
    db_rules.always(
      "outstanding_follows_duty",
      "release",
      """
        exists (select 1 from outstanding
          where outstanding.release_id = release.id and outstanding.tram_id = release.tram_id)
        = (release.starts_at is not null and release.cancelled_at is null
          and not exists (select 1 from settlement join run on run.id = settlement.run_id
            where settlement.release_id = release.id and run.voided_at is null
              and settlement.tram_id = release.tram_id and run.tram_id = release.tram_id))
        """,
    ).ignorable(),
    db_rules.always(
      "outstanding_copies_duty",
      "outstanding",
      """
        (select (release.tram_id, release.starts_at, release.ends_at, release.km)
            = (outstanding.tram_id, outstanding.starts_at, outstanding.ends_at, outstanding.km)
          from release where release.id = outstanding.release_id)
        """,
    ).ignorable(),
    db_rules.on_delete("release_is_kept", "release", "false").ignorable(),
    db_rules.on_update(
      "release_is_only_cancelled",
      "release",
      """
        old.cancelled_at is null and new.cancelled_at is not null
        and (new.id, new.tram_id, new.released_by, new.released_at, new.empty_positions,
            new.starts_at, new.ends_at, new.km)
          is not distinct from (old.id, old.tram_id, old.released_by, old.released_at,
            old.empty_positions, old.starts_at, old.ends_at, old.km)
        """,
    ).ignorable(),
    // It's a table of its own, so that only a supervisor can write it and the part stays as it was.
    db.step(
      "create_scrapping",
      """
        create table scrapping (
          part_id bigint primary key references part,
          scrapped_by bigint not null references account,
          scrapped_at timestamptz not null,
          scrap_reason text not null)
        """,
    ),
    db_rules.on_delete("scrapping_is_kept", "scrapping", "false").ignorable(),
    db_rules.on_update("scrapping_is_final", "scrapping", "false").ignorable(),
    // A release goes by the fittings that haven't ended, so it can never find a scrapped part.
    db_rules.always(
      "scrapped_part_stays_off",
      "scrapping",
      """
        not exists (select 1 from fitting
          where fitting.part_id = scrapping.part_id
            and (fitting.removed_at is null or fitting.fitted_at >= scrapping.scrapped_at))
        """,
    ).ignorable(),
    // A settled duty only holds its hours until its last run ends. This judges just the new duty,
    // since voiding that run gives the hours back even if another duty has them by then.
    db_rules.on_insert(
      "new_duty_has_free_hours",
      "release",
      """
        new.starts_at is null or not exists (select 1 from release other
          where other.tram_id = new.tram_id and other.id <> new.id and other.cancelled_at is null
            and other.starts_at > new.starts_at - interval '25 hours'
            and other.starts_at < new.ends_at and new.starts_at < other.ends_at
            and new.starts_at < coalesce(
              (select max(run.ended_at) from settlement join run on run.id = settlement.run_id
                where settlement.release_id = other.id and run.voided_at is null
                  and settlement.tram_id = new.tram_id and run.tram_id = new.tram_id),
              other.ends_at))
        """,
    ).ignorable(),
    db.step(
      "drop_duties_never_overlap",
      "alter table release drop constraint duties_never_overlap",
    ),
  ]
}

const spans_no_removal: Literal = """
  not exists (select 1 from swap
    where swap.off_part_id = new.part_id and swap.position_id <> new.position_id
      and swap.voided_at is null
      and tstzrange(new.fitted_at, new.removed_at, '(]') @> swap.happened_at)
  """
