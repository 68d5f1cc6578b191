// Upgrading a database. Each scene starts on rows that an older build saved.
import keys { KeyChecks }
import sql
import server/scenarios
import ../helpers {
  accept, acquire, add_customers, add_reseller, add_site, admin, ann_id, approve, ask, bo_id,
  company, decline, in_list, on_day, proposed, protected, refusal, register, scope_on_pumps,
  sign_in, site, spans,
}
import ../main { fake_keys, with_server_on }

with scenarios
with Keys, KeyChecks = fake_keys()

// How many of the migrations each had run.
table OlderBuild                | step_count: Size {
  before_claims                 | 5
  before_protection_rules       | 13
  before_reservations           | 20
  before_late_answers           | 30
  before_pending_proposal_check | 39
}

fn after_upgrade(build: OlderBuild, rows: [Sql], scene: fn()) {
  with_server_on(migrated: build.step_count, rows, scene)
}

const pumps_row: Sql = "insert into product_line (name) values ('Pumps')"

fn reseller_row(name: Str) -> Sql {
  "insert into account (name, role) values ({name}, 'reseller')"
}

fn company_row(name: Str, parent_id: Int? = none) -> Sql {
  "insert into company (name, parent_id) values ({name}, {parent_id})"
}

fn site_rows(company_id: Int, count: Int) -> Sql {
  "insert into site (name, company_id) select 'Site', {company_id} from generate_series(1, {count}::int)"
}

// A claim on Pumps that lasts 90 days.
fn claim_row(reseller_id: Int, target: Str, last_day: Str, carve_outs: [Text] = []) -> Sql {
  """
    insert into claim (id, reseller_id, scope, value_cents, outcome, registered_at, last_day)
    values (
      gen_random_uuid(), {reseller_id}, {scope_on_pumps(target, carve_outs)}::text::jsonb, 1, 'granted',
      ({last_day}::date - 89)::timestamp at time zone 'UTC', {last_day}::date)
    """
}

// Each claim that names a site protects it for all of its days.
const protection_rows: Sql = """
  insert into protection (claim_id, reseller_id, site_id, product_line_id, first_day, last_day)
  select id, reseller_id, site_id, 1, last_day - 89, last_day from claim where site_id is not null
  """

// Acme has bought Bolt, and each claim on Acme is a newcomer there.
const pending_acquisition_row: Sql = """
  insert into acquisition (company_id, acquirer_id, recorded_by, recorded_at, site_ids, newcomer_ids)
  values (
    2, 1, 1, now(), array(select id from site where company_id = 2),
    array(select id from claim where company_id = 1))
  """

test "the carve-outs of a claim that an older build saved still count" {
  // Ann claimed Acme without sites 1 and 4 or Acme East, and Acme then sold Bolt to Cog.
  rows = [
    reseller_row("ann"),
    pumps_row,
    company_row("Acme"),
    company_row("Acme East", parent_id: 1),
    company_row("Cog"),
    company_row("Bolt", parent_id: 3),
    site_rows(company_id: 4, count: 4),
    claim_row(ann_id, company(1), on_day(90), carve_outs: [site(4), company(2), site(1)]),
  ]

  after_upgrade(:before_reservations, rows, () => {
    expect spans(add_site("Annex", 1)).size == 1 and spans(add_site("Depot", 2)).is_empty()
    expect proposed(acquire(4, acquirer_id: 1)) == ["line 1 at [2, 3]: ann, uncontested"]
    expect protected(register(add_reseller("bo"), company(4))) == [1, 4]
  })
}

test "an acquisition that an older build settled still shows its proposal" {
  settled: Sql = """
    insert into acquisition (
      company_id, acquirer_id, recorded_by, recorded_at, site_ids, newcomer_ids, status, settled_proposal)
    values (2, 1, 1, now(), '\{}', '\{}', 'declined', '\{"version": "as read", "items": []}')
    """
  rows = [company_row("Acme"), company_row("Bolt", parent_id: 1), settled]

  after_upgrade(:before_reservations, rows, () => {
    expect admin().get("/acquisitions/1").json_at("proposal") == `{"version":"as read","items":[]}`
  })
}

test "a proposal from before there were reservations has them, and granted claims are kept" {
  // Ann claimed Acme, Acme bought Bolt, and then Bo took site 2 of Bolt's sites 1 and 2.
  rows = [
    reseller_row("ann"),
    reseller_row("bo"),
    pumps_row,
    company_row("Acme"),
    company_row("Bolt", parent_id: 1),
    site_rows(company_id: 2, count: 2),
    claim_row(ann_id, company(1), on_day(90)),
    pending_acquisition_row,
    claim_row(bo_id, site(2), on_day(90)),
    protection_rows,
  ]

  after_upgrade(:before_reservations, rows, () => {
    expect refusal(register(add_reseller("cy"), site(1))) == "409 already_protected"
    expect proposed(accept(admin().get("/acquisitions/1")))
      == ["line 1 at [1]: ann, uncontested", "line 1 at [2]: bo over ann, already_protected"]
  })
}

test "a request that had lapsed before there were late answers gets its seven days" {
  // Ann's claim ended seven days ago. The rules wouldn't let its protection be added now.
  request: Sql = """
    insert into extension (id, claim_id, reseller_id, days, reason, new_last_day, requested_at)
    select gen_random_uuid(), id, reseller_id, 30, 'Late', last_day + 30, '2027-02-20 09:00Z' from claim
    """
  rows: List<Sql> = [
    reseller_row("ann"),
    pumps_row,
    company_row("Acme"),
    site_rows(company_id: 1, count: 1),
    claim_row(ann_id, site(1), "2027-02-22"),
    "alter table protection disable trigger user",
    protection_rows,
    "alter table protection enable trigger user",
    request,
  ]

  after_upgrade(:before_late_answers, rows, () => {
    [id] = in_list(admin().get("/extensions?status=pending")) else panic("one is pending")
    expect approve(admin().get("/extensions/{id}")).status() == 200
    expect spans(1) == [(ann_id, "2027-03-01", "2027-03-24")]
  })
}

test "claims from before there were extensions can be extended, and cool off" {
  // Ann's claim on site 1 ended 14 days ago, and the one on site 2 has 30 days left.
  rows = [
    reseller_row("ann"),
    pumps_row,
    company_row("Acme"),
    site_rows(company_id: 1, count: 2),
    claim_row(ann_id, site(1), "2027-02-15"),
    claim_row(ann_id, site(2), "2027-03-30"),
    protection_rows,
  ]

  after_upgrade(:before_protection_rules, rows, () => {
    ann = sign_in("ann", ann_id)
    expect refusal(register(ann, site(1))) == "409 cooling_off"
    expect approve(ask(ann, "/claims/{in_list(ann.get("/claims"))[0]}", 10)).status() == 200
    expect spans(2) == [(ann_id, "2026-12-31", "2027-04-09")]
  })
}

test "a pending acquisition that was given a proposal before that was refused is declined and read" {
  rows: List<Sql> = [
    company_row("Acme"),
    company_row("Bolt", parent_id: 1),
    pending_acquisition_row,
    "update acquisition set proposal_text = 'by hand'",
  ]

  after_upgrade(:before_pending_proposal_check, rows, () => {
    declined = decline(admin().get("/acquisitions/1"))
    expect declined.status() == 200 and admin().get("/acquisitions/1").body == declined.body
  })
}

test "a circle that was stored before that rule fails its own family's requests, and no others" {
  rows: List<Sql> = [
    "insert into company (id, name, parent_id) values (7, 'Hen', 8), (8, 'Egg', 7)",
    "insert into site (id, name, company_id) values (7, 'Coop', 7)",
  ]

  after_upgrade(:before_claims, rows, () => {
    add_customers()
    ann = add_reseller("ann")
    replies = [
      register(ann, site(7)),
      register(ann, company(8)),
      acquire(7, acquirer_id: 1),
      acquire(1, acquirer_id: 7),
      admin().post("/companies", `{"name":"Chick","parent_id":7}`),
    ]
    expect replies.all(reply => reply.status() == 500)
    expect protected(register(ann, company(1))) == [1, 2, 3]
  })
}
