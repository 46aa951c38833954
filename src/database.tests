import sql
import server/scenarios
import server/test_db
import ./main
import ./scenes { Garden, items, new_garden, new_swap, set_clock, with_server }

with scenarios

// Sends a statement as a faulty route might, and expects this rule or key to refuse it.
fn expect_refused(rule: Str, statement: sql.Statement) {
  expect send(statement) fails e and names(e.operator_message(), rule)
}

// It has to be the whole name, since one rule's may begin with another's.
fn names(message: Str, rule: Str) -> Bool { message.split_in(ascii_set(" \"'.,:;()")).has(rule) }

fn send(statement: sql.Statement) {
  with db.Pool = db.new_pool(), db.Db = test_db.of_scene() {
    db.transaction(tx => tx.execute(statement))
  }
}

test "the database refuses writes that break the rules" {
  with_server(() => {
    garden = new_garden()
    _ = garden.site.swap(garden.asters, garden.sedge, 4)
    _ = garden.site.set_quota(garden.aster, 5)

    expect send("update quota set minimum = 7") fails e
      and e.operator_message().contains("fewer of a required native")
    expect_refused("planting_has_warranty", "delete from warranty")
    expect_refused("plants_are_replaced_once", "update planting set remaining = quantity")
    expect_refused("request_is_decided_once", "update request set decided_by = 'someone else'")
  })
}

test "the database keeps the planting of a request that's pending or approved" {
  with_pending_request(garden => {
    expect_refused("request_has_its_planting", "delete from planting")
    expect_refused(
      "request_has_its_planting",
      """
        insert into request (project_id, planting_id, species_id, quantity, planted_on, requested_by)
        select project_id, {new_garden("park").asters}, species_id, 1, planted_on, 'someone'
        from request
        """,
    )

    expect save_approval(Saved {}) succeeds
    expect_refused(
      "planting_project_id_replaced_id_fkey",
      "delete from planting where id = {garden.asters}",
    )
    expect_refused(
      "request_project_id_replacement_id_fkey",
      "delete from planting where replaced_id is not null",
    )
  })
}

// What an approval saves. The defaults are right for request 1 of `with_pending_request`.
data Saved {
  bed_id: Int = 1,
  species_id: Int = 2,
  quantity: Int = 4,
  planted_on: Text = "2027-05-01",
  replaced_id: Int? = 1,
  original_id: Int? = 1,
  ends_on: Text = "2028-05-01",
}

// Approves request 1 with no checks, as a faulty route might.
fn save_approval(saved: Saved) {
  with db.Pool = db.new_pool(), db.Db = test_db.of_scene() {
    db.transaction(tx => tx.execute("""
      with taken as (
        update planting set remaining = remaining - 4
        where id = (select planting_id from request where id = 1) returning project_id
      ), added as (
        insert into planting (project_id, bed_id, species_id, planted_on, quantity, remaining,
          replaced_id, original_id)
        select project_id, {saved.bed_id}, {saved.species_id}, {saved.planted_on}::date,
          {saved.quantity}, {saved.quantity}, {saved.replaced_id}, {saved.original_id}
        from taken returning project_id, id
      ), covered as (
        insert into warranty select project_id, id, {saved.ends_on}::date from added
      )
      update request set status = 'approved', replacement_id = (select id from added),
        decided_by = 'someone', decided_at = now()
      where id = 1
      """))
  }
}

fn expect_approval_refused(rule: Str, saved: Saved) {
  expect save_approval(saved) fails e and names(e.operator_message(), rule)
}

// The request is for four sedges in place of asters, on May 1.
fn with_pending_request(scene: fn(Garden)) {
  with_server(() => {
    garden = new_garden()
    _ = garden.site.ask(garden.asters, garden.sedge, 4)
    scene(garden)
  })
}

test "the database refuses a replacement that's out of season or too wide" {
  with_pending_request(garden => {
    for (start, end) in [("03-01", "04-30"), ("05-02", "09-30"), ("05-02", "04-30")] {
      garden.correct_sedge(60, start, end)
      expect_approval_refused("replacement_is_in_season", Saved {})
    }

    garden.correct_sedge(61)
    expect_approval_refused("replacement_fits_its_bed", Saved {})
  })
}

test "the database takes a replacement at the edge of its season and its spacing" {
  (start, end) = each(("05-01", "05-01"), ("05-01", "02-29"), ("11-01", "05-01"))
  with_pending_request(garden => {
    garden.correct_sedge(60, start, end)
    expect save_approval(Saved {}) succeeds
  })
}

test "the database takes a replacement only within five years of the day of its approval" {
  with_pending_request(_ => {
    for now in ["2022-04-30T23:59:00Z", "2032-05-02T00:00:00Z"] {
      set_clock(now)
      expect_approval_refused("replacement_is_within_five_years", Saved {})
    }

    set_clock(each("2022-05-01T00:00:00Z", "2032-05-01T23:59:00Z"))
    expect save_approval(Saved {}) succeeds
  })
}

// Its cover moves with it, and ends no sooner than the asters'.
fn move_replacement(to: Str) -> sql.Statement {
  """
    with moved as (
      update planting set planted_on = {to}::date where replaced_id is not null returning id
    )
    update warranty set ends_on = greatest({to}::date + interval '1 year', date '2028-04-01')
    where planting_id in (select id from moved)
    """
}

test "the database lets a replacement move only within its season" {
  (start, end) = each(("04-10", "05-20"), ("05-20", "04-10"))
  with_pending_request(garden => {
    expect save_approval(Saved {}) succeeds
    garden.correct_sedge(60, start, end)
    expect send(move_replacement("2027-05-01")) succeeds  // where it is, whatever the season
    for to in if start < end {
      ["2027-04-09", "2027-05-21"]
    } else {
      ["2027-04-11", "2027-05-19"]
    } {
      expect_refused("replacement_moves_in_season", move_replacement(to))
    }

    for to in ["2027-04-10", "2027-05-20"] { expect send(move_replacement(to)) succeeds }
  })
}

test "the database lets a replacement move only within five years of its approval" {
  with_pending_request(_ => {
    set_clock("2027-04-10T23:59:00Z")
    expect save_approval(Saved {}) succeeds
    set_clock("2030-01-01T00:00:00Z")
    for to in ["2022-04-09", "2032-04-11"] {
      expect_refused("replacement_moves_within_five_years", move_replacement(to))
    }

    for to in ["2022-04-10", "2032-04-10"] { expect send(move_replacement(to)) succeeds }
  })
}

test "season and spacing limit no designer's planting, and no later correction" {
  with_server(() => {
    garden = new_garden()
    site = garden.site
    _ = site.plant(garden.bed, site.add_species("Oak", spread_cm: 900), 1, "2027-08-01")
    sedges = site.swap(garden.asters, garden.sedge, 4)
    garden.correct_sedge(61, "09-01", "09-30")
    garden.correct_bed("Edge", spacing_cm: 40)

    expect site.approve(site.ask(sedges, garden.aster, 1)).status() == 200
    expect site.covered().has("3 Sedge in Edge to 2028-05-01")
  })
}

test "the database refuses a replacement that isn't what was asked for" {
  with_pending_request(garden => {
    site = garden.site
    more = site.plant(garden.bed, garden.aster, 10)
    for saved in [
      Saved { species_id: garden.fern },
      Saved { quantity: 3 },
      Saved { quantity: 5 },
      Saved { replaced_id: more, original_id: more },
      Saved { replaced_id: none, original_id: none },
    ] {
      expect_approval_refused("replacement_is_as_requested_in_kind", saved)
    }

    expect_approval_refused("replacement_is_as_requested_in_date", Saved {
      planted_on: "2027-05-02",
    })

    expect_refused(
      "replacement_was_approved",
      "update planting set replaced_id = 1, original_id = 1 where id = {more}",
    )
  })
}

test "the database refuses a replacement in another bed, or with less cover" {
  with_pending_request(garden => {
    pond = garden.site.add_bed("Pond")
    expect_approval_refused("replacement_keeps_bed_and_original", Saved { bed_id: pond })
    expect_approval_refused("replacement_keeps_its_cover", Saved { ends_on: "2028-03-31" })
    expect save_approval(Saved {}) succeeds
  })
}

test "the database takes no cover but that which the dates give" {
  with_pending_request(garden => {
    rule = "warranty_follows_its_dates"
    for ends_on in ["2028-04-01", "2028-04-30", "2028-05-02"] {
      expect_approval_refused(rule, Saved { ends_on })
    }

    expect save_approval(Saved {}) succeeds
    expect garden.site.reschedule(garden.asters, "2031-04-01").status() == 200
    expect_refused(rule, "update warranty set ends_on = ends_on + 1")
    expect_refused(rule, "update planting set planted_on = '2027-04-01' where id = {garden.asters}")

    // The asters go back with their own cover, and the sedges' is left behind.
    expect_refused(rule, """
      with moved as (update planting set planted_on = '2027-04-01' where id = {garden.asters})
      update warranty set ends_on = '2028-04-01' where planting_id = {garden.asters}
      """)
  })
}

test "the database keeps a chain of swaps as it was saved" {
  with_server(() => {
    garden = new_garden()
    site = garden.site
    sedges = site.swap(garden.asters, garden.sedge, 4)
    last = site.swap(sedges, garden.aster, 4)

    expect_refused(
      "replacement_keeps_bed_and_original",
      "update planting set original_id = replaced_id where id = {last}",
    )
    expect_refused(
      "replacement_keeps_bed_and_original",
      "update planting set bed_id = {site.add_bed("Pond")} where id = {garden.asters}",
    )
    expect_refused(
      "replacement_is_as_requested_in_kind",
      "update planting set species_id = {garden.sedge} where id = {last}",
    )
    expect_refused(
      "replacement_keeps_its_cover",
      "update warranty set ends_on = ends_on - 1 where planting_id = {last}",
    )
    expect_refused(
      "replacement_keeps_its_cover",
      "update warranty set ends_on = ends_on + 1 where planting_id = {sedges}",
    )
  })
}

test "the database takes a package's decision once, and only with all of its requests" {
  with_server(() => {
    garden = new_garden()
    _ = garden.site.ask_together(List.filled(2, new_swap(garden.asters, garden.sedge, 4)))
    expect_approval_refused("package_is_decided_whole", Saved { planted_on: "2027-04-15" })
    expect_refused(
      "package_is_decided_whole",
      "update package set status = 'withdrawn', decided_by = 'bo', decided_at = now()",
    )

    for (last_id, by, delay, reason) in [
      (1, "bo", 0s, "No"),
      (2, "cy", 0s, "No"),
      (2, "bo", 1s, "No"),
      (2, "bo", 0s, "Never"),
    ] {
      expect save_rejection(last_id, by, delay, reason) fails e
        and names(e.operator_message(), "package_is_decided_whole")
    }

    expect save_rejection(2, "bo", 0s, "No") succeeds
    expect_refused("package_is_decided_once", "update package set note = 'Changed'")
  })
}

// Bo rejects the package now, and says "No". The arguments are what's saved in its requests.
fn save_rejection(last_id: Int, by: Str, delay: Duration, reason: Str) {
  with db.Pool = db.new_pool(), db.Db = test_db.of_scene() {
    db.transaction(tx => tx.execute("""
      with decided as (
        update package
        set status = 'rejected', decided_by = 'bo', decided_at = now(), rejection_reason = 'No'
      )
      update request set status = 'rejected', decided_by = {by}, decided_at = now() + {delay},
        rejection_reason = {reason}
      where id <= {last_id}
      """))
  }
}

// ## Upgrades

// The migrations that had run while a replacement's cover could only be extended.
const steps_before_exact_cover = 33

// Two chains as they were left then, after their first plantings had gone to 2031 and back. The
// second has a branch, and terms that end with a short month. It's one statement, since the rules
// are checked after each.
const chains_with_stuck_cover: Sql = """
  do $$ begin
  insert into account values ('olga', 'Olga', 'owner', sha256('the-token-that-olga-had-before'));
  insert into project (id, name, warranty_months)
    values ('tenant:garden', 'Garden', 12), ('tenant:park', 'Park', 18);
  insert into st_seat (tenant, who, role) select id, 'olga', 'owner' from project;
  insert into bed values (1, 'tenant:garden', 'Border', 60), (2, 'tenant:park', 'Pond', 60);
  insert into species select bed.id * 10 + n, project_id, kind, kind, '01-01', '12-31', 40
    from bed, unnest(array['Aster', 'Sedge', 'Fern']) with ordinality kinds (kind, n);
  insert into planting values
    (1, 'tenant:garden', 1, 11, '2027-04-01', 10, 6, null, null),
    (2, 'tenant:garden', 1, 12, '2027-04-15', 4, 2, 1, 1),
    (3, 'tenant:garden', 1, 13, '2027-05-01', 2, 2, 2, 1),
    (4, 'tenant:park', 2, 21, '2027-04-01', 10, 5, null, null),
    (5, 'tenant:park', 2, 22, '2027-08-31', 4, 2, 4, 4),
    (6, 'tenant:park', 2, 23, '2027-05-01', 2, 2, 5, 4),
    (7, 'tenant:park', 2, 23, '2026-01-01', 1, 1, 4, 4);
  insert into warranty select project_id, id,
      case id when 1 then date '2028-04-01' when 4 then date '2028-10-01'
        else case bed_id when 1 then date '2032-04-01' else date '2032-10-01' end end
    from planting;
  insert into request (project_id, planting_id, species_id, quantity, planted_on, requested_by,
      status, decided_by, decided_at, replacement_id)
    select project_id, replaced_id, species_id, quantity, planted_on, 'carl', 'approved', 'dana',
      now(), id
    from planting where replaced_id is not null;
  end $$
  """

test "cover that an older version left wrong is put right at the start" {
  test_db.run(
    main.main,
    Migrations.steps[..steps_before_exact_cover],
    settings: ["ADMIN_TOKEN={scenes.admin_token}"],
    inserts: [chains_with_stuck_cover],
    () => {
      olga = scenes.with_token("olga", "the-token-that-olga-had-before")
      for (project, ends) in [
        ("garden", "2028-04-01 2028-04-15 2028-05-01"),
        ("park", "2028-10-01 2029-02-28 2029-02-28 2028-10-01"),
      ] {
        listed = olga.get("/projects/tenant:{project}/warranties")
        expect items(listed).map(item => item.text_at("ends_on")).join(" ") == ends
      }
    },
  )
}
