// The tables, and the rules that the database keeps whichever route writes to them.
//
// The steps below are a history, so a later one may undo an earlier one. These are the rules that
// are in force once they've all run, beside each table's own checks and keys.
//
// At every commit:
// - quota_is_met
// - planting_has_warranty and warranty_follows_its_dates
// - request_has_its_planting and plants_are_replaced_once
// - replacement_was_approved and replacement_is_as_requested_in_kind
// - replacement_keeps_bed_and_original and replacement_keeps_its_cover
// - package_is_decided_whole
//
// As a replacement is added:
// - replacement_is_in_season, replacement_fits_its_bed and replacement_is_within_five_years
// - replacement_is_as_requested_in_date
//
// As a replacement's date changes:
// - replacement_moves_in_season and replacement_moves_within_five_years
//
// As a request or a package is updated:
// - request_is_decided_once and package_is_decided_once
import server/db
import server/db_rules
import server/idempotency_sql
import server/owned

pub type Migrations {}

// At startup the server runs any of these that it hasn't run before. To change a table, add a step
// at the end, and never edit one that has run.
//
// `ignorable()` doesn't make a step or its rule optional. It only lets `out/deploy back` return to
// a build from before that step, which then serves with the step still in place. Add it if such a
// build would still work correctly, as with a rule that it already keeps, or a table that it has no
// use for. Leave it off if that build would do harm: one from before `add_package_to_request` would
// take a package's requests for lone ones. Nothing checks the choice, so if in doubt, leave it off.
pub Migrations is db.Schema {
  steps = [
    db.app_id("a34cdcb91f58d584"),
    idempotency_sql.create_table,
    db.step(
      "create_account",
      """
        create table account (
          id text primary key default gen_random_uuid()::text,
          name text not null,
          role text not null check (role in ('owner', 'contractor', 'designer', 'admin')),
          token_hash bytea unique);
        insert into account (id, name, role) values ('admin', 'admin', 'admin')
        """,
    ),
    owned.create_memberships_table,
    db.step(
      "create_project",
      """
        create table project (
          id text primary key,
          name text not null,
          warranty_months integer not null check (warranty_months > 0),
          created_at timestamptz not null default now())
        """,
    ),
    db.step(
      "create_species",
      """
        create table species (
          id bigserial primary key,
          project_id text not null references project,
          name text not null,
          name_key text not null,
          season_start text not null,
          season_end text not null,
          spread_cm integer not null check (spread_cm > 0),
          unique (project_id, id),
          unique (project_id, name_key))
        """,
    ),
    db.step(
      "create_bed",
      """
        create table bed (
          id bigserial primary key,
          project_id text not null references project,
          name text not null,
          spacing_cm integer not null check (spacing_cm > 0),
          unique (project_id, id))
        """,
    ),
    db.step(
      "create_planting_and_warranty",
      """
        create table planting (
          id bigserial primary key,
          project_id text not null references project,
          bed_id bigint not null,
          species_id bigint not null,
          planted_on date not null,
          quantity integer not null check (quantity > 0),
          remaining integer not null check (remaining between 0 and quantity),
          unique (project_id, id),
          foreign key (project_id, bed_id) references bed (project_id, id),
          foreign key (project_id, species_id) references species (project_id, id));
        create index planting_by_bed on planting (project_id, bed_id, id);
        create index planting_by_species on planting (project_id, species_id);
        create table warranty (
          project_id text not null references project,
          planting_id bigint not null,
          ends_on date not null,
          primary key (project_id, planting_id),
          foreign key (project_id, planting_id) references planting (project_id, id)
            on delete cascade)
        """,
    ),
    db_rules.always(
      "planting_has_warranty",
      "planting",
      """
        exists (select 1 from warranty
          where project_id = planting.project_id and planting_id = planting.id)
        """,
    ),
    db.step(
      "create_quota",
      """
        create table quota (
          project_id text not null references project,
          species_id bigint not null,
          minimum integer not null check (minimum > 0),
          primary key (project_id, species_id),
          foreign key (project_id, species_id) references species (project_id, id))
        """,
    ),
    db_rules.always(
      "quota_is_met",
      "quota",
      """
        minimum <= (select coalesce(sum(remaining), 0) from planting
          where project_id = quota.project_id and species_id = quota.species_id)
        """,
      message: "the project would have fewer of a required native than its minimum",
    ),
    db.step(
      "create_request",
      """
        create table request (
          id bigserial primary key,
          project_id text not null references project,
          planting_id bigint not null,
          species_id bigint not null,
          quantity integer not null check (quantity > 0),
          planted_on date not null,
          note text,
          requested_by text not null,
          requested_at timestamptz not null default now(),
          status text not null default 'pending'
            check (status in ('pending', 'approved', 'rejected', 'withdrawn')),
          decided_by text check ((decided_by is null) = (status = 'pending')),
          decided_at timestamptz check ((decided_at is null) = (status = 'pending')),
          rejection_reason text check ((rejection_reason is not null) = (status = 'rejected')),
          unique (project_id, id),
          foreign key (project_id, planting_id) references planting (project_id, id),
          foreign key (project_id, species_id) references species (project_id, id));
        create index request_by_planting on request (project_id, planting_id);
        create index request_by_status on request (project_id, status, id)
        """,
    ),
    db_rules.on_update("request_is_decided_once", "request", "old.status = 'pending'"),
    db.step(
      "add_replacements",
      """
        alter table planting
          add replaced_id bigint,
          add original_id bigint check ((original_id is null) = (replaced_id is null)),
          add foreign key (project_id, replaced_id) references planting (project_id, id),
          add foreign key (project_id, original_id) references planting (project_id, id);
        create index planting_by_replaced on planting (project_id, replaced_id);
        create index planting_by_original on planting (project_id, original_id);
        alter table request
          add replacement_id bigint check ((replacement_id is not null) = (status = 'approved')),
          add unique (project_id, replacement_id),
          add foreign key (project_id, replacement_id) references planting (project_id, id)
        """,
    ),
    db_rules.always(
      "plants_are_replaced_once",
      "planting",
      """
        quantity - remaining = (select coalesce(sum(quantity), 0) from request
          where project_id = planting.project_id and planting_id = planting.id
            and status = 'approved')
        """,
    ),

    // These two are checked as a replacement is added, and not at every commit, since a later
    // correction of its species or its bed undoes no approval. `replacement_moves_in_season`,
    // below, checks the season again if its date changes.
    db_rules.on_insert(
      "replacement_is_in_season",
      "planting",
      """
        new.replaced_id is null or exists (select 1 from species
          where project_id = new.project_id and id = new.species_id
            and case when season_start <= season_end
              then to_char(new.planted_on, 'MM-DD') between season_start and season_end
              else to_char(new.planted_on, 'MM-DD') >= season_start
                or to_char(new.planted_on, 'MM-DD') <= season_end
            end)
        """,
    ).ignorable(),
    db_rules.on_insert(
      "replacement_fits_its_bed",
      "planting",
      """
        new.replaced_id is null or
          (select spread_cm from species where project_id = new.project_id and id = new.species_id)
          <= (select spacing_cm from bed where project_id = new.project_id and id = new.bed_id)
        """,
    ).ignorable(),

    // This ties a replacement to its request.
    db_rules.always(
      "replacement_was_approved",
      "planting",
      """
        replaced_id is null or exists (select 1 from request
          where project_id = planting.project_id and replacement_id = planting.id)
        """,
    ).ignorable(),

    // This one is no longer in force. A later step drops it, since it kept a replacement from being
    // rescheduled. `replacement_is_as_requested_in_kind` and `replacement_is_as_requested_in_date`
    // took its place.
    db_rules.always(
      "replacement_is_as_requested",
      "request",
      """
        status <> 'approved' or exists (select 1 from planting
          where project_id = request.project_id and id = request.replacement_id
            and (replaced_id, species_id, quantity, planted_on)
              = (request.planting_id, request.species_id, request.quantity, request.planted_on))
        """,
    ).ignorable(),

    // These tie a replacement to the planting that it replaced.
    db_rules.always(
      "replacement_keeps_bed_and_original",
      "planting",
      """
        replaced_id is null or exists (select 1 from planting replaced
          where replaced.project_id = planting.project_id and replaced.id = planting.replaced_id
            and replaced.bed_id = planting.bed_id
            and coalesce(replaced.original_id, replaced.id) = planting.original_id)
        """,
    ).ignorable(),
    db_rules.always(
      "replacement_keeps_its_cover",
      "planting",
      """
        replaced_id is null or
          (select ends_on from warranty
            where project_id = planting.project_id and planting_id = planting.id)
          >= (select ends_on from warranty
            where project_id = planting.project_id and planting_id = planting.replaced_id)
        """,
    ).ignorable(),

    // This is checked as a replacement is added, so those from before the rule stay.
    // `replacement_moves_within_five_years`, below, checks it again if its date changes.
    db_rules.on_insert(
      "replacement_is_within_five_years",
      "planting",
      """
        new.replaced_id is null or exists (select 1 from request
          where project_id = new.project_id and replacement_id = new.id
            and new.planted_on between (decided_at at time zone 'UTC')::date - interval '5 years'
              and (decided_at at time zone 'UTC')::date + interval '5 years')
        """,
    ),

    // A rejected or withdrawn request may outlast its planting, so a rule takes over from the
    // foreign key. Ids are never used again, so such a request can't come to name another planting.
    db_rules.always(
      "request_has_its_planting",
      "request",
      """
        status in ('rejected', 'withdrawn') or exists (select 1 from planting
          where project_id = request.project_id and id = request.planting_id)
        """,
    ).ignorable(),
    db.step(
      "let_requests_outlast_plantings",
      "alter table request drop constraint request_project_id_planting_id_fkey",
    ).ignorable(),
    db.step(
      "create_package",
      """
        create table package (
          id bigserial primary key,
          project_id text not null references project,
          note text,
          requested_by text not null,
          requested_at timestamptz not null default now(),
          status text not null default 'pending'
            check (status in ('pending', 'approved', 'rejected', 'withdrawn')),
          decided_by text check ((decided_by is null) = (status = 'pending')),
          decided_at timestamptz check ((decided_at is null) = (status = 'pending')),
          rejection_reason text check ((rejection_reason is not null) = (status = 'rejected')),
          unique (project_id, id));
        create index package_by_status on package (project_id, status, id)
        """,
    ).ignorable(),
    db.step(
      "add_package_to_request",
      """
        alter table request
          add package_id bigint,
          add foreign key (project_id, package_id) references package (project_id, id);
        create index request_by_package on request (project_id, package_id, id)
        """,
    ),
    db_rules.on_update("package_is_decided_once", "package", "old.status = 'pending'").ignorable(),

    // This also stops an older build, which would decide a package's request alone.
    db_rules.always(
      "package_is_decided_whole",
      "request",
      """
        package_id is null or exists (select 1 from package
          where project_id = request.project_id and id = request.package_id
            and (status, decided_by, decided_at, rejection_reason) is not distinct from
              (request.status, request.decided_by, request.decided_at, request.rejection_reason))
        """,
    ),

    // A replacement starts on the date that was asked for, and may then be rescheduled. The first
    // four of these take over from the rule that the last one drops.
    db_rules.always(
      "replacement_is_as_requested_in_kind",
      "request",
      """
        status <> 'approved' or exists (select 1 from planting
          where project_id = request.project_id and id = request.replacement_id
            and (replaced_id, species_id, quantity)
              = (request.planting_id, request.species_id, request.quantity))
        """,
    ).ignorable(),
    db_rules.on_insert(
      "replacement_is_as_requested_in_date",
      "planting",
      """
        new.replaced_id is null or exists (select 1 from request
          where project_id = new.project_id and replacement_id = new.id
            and planted_on = new.planted_on)
        """,
    ).ignorable(),
    db_rules.on_update(
      "replacement_moves_in_season",
      "planting",
      """
        new.replaced_id is null or new.planted_on = old.planted_on or exists (select 1 from species
          where project_id = new.project_id and id = new.species_id
            and case when season_start <= season_end
              then to_char(new.planted_on, 'MM-DD') between season_start and season_end
              else to_char(new.planted_on, 'MM-DD') >= season_start
                or to_char(new.planted_on, 'MM-DD') <= season_end
            end)
        """,
    ).ignorable(),
    db_rules.on_update(
      "replacement_moves_within_five_years",
      "planting",
      """
        new.replaced_id is null or new.planted_on = old.planted_on or exists (select 1 from request
          where project_id = new.project_id and replacement_id = new.id
            and new.planted_on between (decided_at at time zone 'UTC')::date - interval '5 years'
              and (decided_at at time zone 'UTC')::date + interval '5 years')
        """,
    ).ignorable(),
    db_rules.drop("replacement_is_as_requested").ignorable(),

    // An older build only ever extended a chain's cover. This puts that right, and the rule after
    // it stops such a build from doing it again.
    db.step(
      "work_out_cover_from_dates",
      """
        with recursive chain as (
          select planting.project_id, planting.id, make_interval(months => warranty_months) as term,
            (planted_on + make_interval(months => warranty_months))::date as ends_on
          from planting join project on project.id = planting.project_id
          where replaced_id is null
          union all
          select planting.project_id, planting.id, term,
            greatest(chain.ends_on, (planted_on + term)::date)
          from chain
          join planting on planting.project_id = chain.project_id and replaced_id = chain.id)
        update warranty set ends_on = chain.ends_on from chain
        where warranty.project_id = chain.project_id and planting_id = chain.id
          and warranty.ends_on <> chain.ends_on
        """,
    ).ignorable(),
    db_rules.always(
      "warranty_follows_its_dates",
      "warranty",
      """
        ends_on = (select greatest(replaced.ends_on,
            (planting.planted_on + make_interval(months => project.warranty_months))::date)
          from planting
          join project on project.id = planting.project_id
          left join warranty replaced on replaced.project_id = planting.project_id
            and replaced.planting_id = planting.replaced_id
          where planting.project_id = warranty.project_id and planting.id = warranty.planting_id)
        """,
    ).ignorable(),
  ]
}
