// What the database itself refuses.
// These send what no route does, as a mistake in a later one might.
import keys { KeyChecks }
import tasks
import server/db
import server/scenarios { day, move_clock, wait }
import server/test_db
import ../helpers {
  acquire, admin, admin_id, ann_id, ask, attempt, bo_id, claim_path, company, decline,
  leave_unanswered, on_day, proposed, register, site, skip_days, withdraw,
}
import ../main { fake_keys, with_resellers }
import ../turns

with scenarios
with Keys, KeyChecks = fake_keys()

fn give_bo_site_1(from: Str, to: Str, line: Int = 1) -> Text {
  attempt([
    """
      insert into protection (claim_id, reseller_id, site_id, product_line_id, first_day, last_day)
      select id, reseller_id, 1, {line}, {from}::date, {to}::date from claim where reseller_id = {bo_id}
      """,
  ])
}

fn withdraw_all(on: Str, ends_protection: Bool = true) -> Text {
  attempt([
    "update claim set withdrawn_at = {on}::timestamp at time zone 'UTC', last_day = {on}::date",
    "update protection set last_day = {on}::date where {ends_protection}",
  ])
}

fn extend_all(
  days: Int,
  status: Str = "approved",
  by: Int = admin_id,
  moves_protection: Bool = true,
) -> Text {
  attempt([
    "update claim set last_day = last_day + {days}::int where {days}::int > 0",
    "update protection set last_day = last_day + {days}::int where {moves_protection}",
    "update extension set status = {status}, answered_by = {by}, answered_at = now() where status = 'pending'",
  ])
}

fn add_request(days: Int) -> Text {
  attempt([
    """
      insert into extension (id, claim_id, reseller_id, days, reason, new_last_day, requested_at)
      select gen_random_uuid(), id, reseller_id, {days}::int, 'Late', last_day + {days}::int, now() from claim
      """,
  ])
}

// The transaction begins today, but writes nothing until the date has changed.
fn approve_all_tomorrow() {
  with db.Pool = db.new_pool(), db.Db = test_db.of_scene() {
    db.transaction(tx => {
      began = turns.today(edit tx)
      while turns.today(edit tx) == began {}
      tx.execute(
        "update extension set status = 'approved', answered_by = {admin_id}, answered_at = now()"
      )
      tx.execute("update claim set last_day = (select new_last_day from extension)")
    })
  }
}

fn set_parent(id: Int, parent_id: Int) -> Text {
  attempt(["update company set parent_id = {parent_id} where id = {id}"])
}

test "the database refuses a second holder, and the loss of an active claim's site" {
  with_resellers((ann, bo, _) => {
    _ = register(ann, site(1))
    skip_days(1)
    _ = register(bo, site(2))
    expect give_bo_site_1("2027-05-29", "2027-05-30") == "one_holder_a_day"
    expect give_bo_site_1("2027-05-30", "2027-05-30") == "saved"

    expect attempt(["delete from protection"]) == "protection_is_kept"
    expect attempt(["update protection set last_day = first_day"])
      == "protection_ends_with_its_claim"
    expect attempt([
      "update protection set last_day = last_day - 1 where reseller_id = {ann_id}",
      "update claim set last_day = last_day - 1 where reseller_id = {ann_id}",
    ]) == "only_withdrawal_shortens_protection"
    expect ann.get("/sites/1/protections").text_at("items.0.last_day") == "2027-05-29"
  })
}

test "the database keeps new protection within its claim's days and product lines" {
  with_resellers((_, bo, _) => {
    path = claim_path(register(bo, site(2)))
    rule = "protection_fits_its_claim"
    expect give_bo_site_1("2027-02-28", "2027-05-29") == rule
    expect give_bo_site_1("2027-03-01", "2027-05-30") == rule
    expect give_bo_site_1("2027-03-01", "2027-05-28") == rule
    expect give_bo_site_1("2027-03-01", "2027-05-29", line: 2) == rule

    skip_days(1)
    expect give_bo_site_1("2027-03-01", "2027-05-29") == rule  // That day has passed.
    _ = withdraw(bo, path)
    expect give_bo_site_1("2027-03-02", "2027-03-02") == rule
  })
}

test "the database lets a withdrawal neither add days, nor take away days that have passed" {
  with_resellers((ann, _, _) => {
    _ = register(ann, site(1))
    skip_days(10)
    claim_rule = "claim_is_withdrawn_or_extended_in_time"
    expect withdraw_all("2027-03-10") == claim_rule
    expect withdraw_all("2027-05-30") == claim_rule
    expect withdraw_all("2027-03-11", ends_protection: false) == claim_rule
    expect attempt(["update claim set seniority = 0"]) == claim_rule
    expect withdraw_all("2027-03-11") == "saved"
    expect attempt(["update claim set withdrawn_at = null"]) == claim_rule

    for days in [1, -1] {
      expect attempt(["update protection set last_day = last_day + {days}::int"])
        == "protection_ends_with_its_claim"
    }

    place_rule = "protection_stays_in_place"
    expect attempt(["update protection set first_day = first_day + 1"]) == place_rule
    expect attempt(["update protection set site_id = 2"]) == place_rule
    expect attempt(["update protection set product_line_id = 2"]) == place_rule
  })
}

test "the database only lengthens a claim by what a manager approves, once, and up to 270 days" {
  with_resellers((ann, _, _) => {
    path = claim_path(register(ann, site(1)))
    skip_days(60)
    _ = ask(ann, path, 90)
    claim_rule = "claim_is_withdrawn_or_extended_in_time"
    answer_rule = "request_is_answered_once_by_a_manager"
    expect extend_all(90, status: "denied") == claim_rule
    expect extend_all(91) == "approval_extends_its_claim"
    expect extend_all(90, moves_protection: false) == claim_rule
    expect extend_all(0, moves_protection: false) == "approval_extends_its_claim"
    expect extend_all(90, by: ann_id) == answer_rule
    expect extend_all(90) == "saved"
    expect extend_all(90) == claim_rule
    expect attempt(["update extension set status = 'denied'"]) == answer_rule
    expect attempt(["delete from extension"]) == "request_is_kept"

    expect add_request(90) == "saved" and add_request(1) == "one_pending_request"
    expect extend_all(90) == "saved"
    expect add_request(1) == "saved" and extend_all(1) == claim_rule
  })
}

test "the database doesn't let a lapsed request bring its claim back" {
  (days, lapses_on) = each((30, 98), (3, 94))
  with_resellers((ann, _, _) => {
    _ = (register(ann, site(1)), add_request(days))
    skip_days(lapses_on - 1)
    expect extend_all(days, moves_protection: false) == "claim_is_withdrawn_or_extended_in_time"
  })
}

test "the database lets a claim come back within a week, but not onto days that have passed" {
  with_resellers((_, bo, _) => {
    _ = (register(bo, site(1)), add_request(30))
    skip_days(96)
    expect extend_all(30) == "ended_protection_is_final"
    expect extend_all(30, moves_protection: false) == "saved"
    expect give_bo_site_1(on_day(96), on_day(120)) == "protection_fits_its_claim"
    expect give_bo_site_1(on_day(97), on_day(120)) == "saved"
  })
}

test "the database takes a late approval whose claim expired while it waited for its turn" {
  with_resellers((ann, _, _) => {
    (path, _) = leave_unanswered(ann, until: 90)
    _ = tasks.all(
      () => approve_all_tomorrow(),
      () => {
        wait(100ms)
        move_clock(day)
      },
    )

    expect ann.get(path).text_at("status") == "active"
  })
}

test "the database keeps a settled acquisition as it was" {
  with_resellers((ann, _, _) => {
    _ = register(ann, company(1))
    _ = decline(acquire(4, acquirer_id: 1))
    expect attempt(["update acquisition set status = 'accepted'"]) == "settlement_is_final"
  })
}

test "the database refuses a pending acquisition that has a stored proposal" {
  with_resellers((ann, _, _) => {
    _ = register(ann, company(1))
    recorded = acquire(4, acquirer_id: 1)
    rule = "pending_has_no_stored_proposal"
    expect attempt(["update acquisition set proposal_text = 'by hand'"]) == rule
    expect attempt(["update acquisition set settled_proposal = '[]'"]) == rule
    expect attempt([
      """
        insert into acquisition (
          company_id, acquirer_id, recorded_by, recorded_at, site_ids, newcomer_ids, proposal_text)
        values (6, 1, 1, now(), '\{}', '\{}', 'by hand')
        """,
    ]) == rule

    expect decline(recorded).status() == 200
    expect proposed(admin().get("/acquisitions/1")) == proposed(recorded)
  })
}

test "the database refuses a circle of owners, even from two writers who take no turn" {
  with_resellers((_, _, _) => {
    expect set_parent(1, 3) == "moved_company_has_a_top"
    expect attempt([
      "insert into company (id, name, parent_id) values (7, 'Hen', 8), (8, 'Egg', 7)",
    ]) == "new_company_has_a_top"

    moves = [(1, 5), (4, 3)]
    outcomes = tasks.map_index(2, i => set_parent(moves[i].0, moves[i].1))
    expect outcomes.sorted() == ["moved_company_has_a_top", "saved"]
  })
}
