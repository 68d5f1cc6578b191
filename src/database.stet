// The tables.
import server/db
import server/db_rules
import server/idempotency_sql

// A walk up from the company ends at one with no parent, so it doesn't go round in a circle.
const has_a_top: Literal = """
  exists (
    with recursive up (parent_id) as (
      select new.parent_id union select owner.parent_id from up join company owner on owner.id = up.parent_id)
    select 1 from up where up.parent_id is null)
  """

pub type Migrations {}

// At startup the server runs any of these that it hasn't run before. To change a table, add a step
// at the end, and never edit one that has run.
pub Migrations is db.Schema {
  steps = [
    // Another app has another id, so neither starts on the other's database.
    db.app_id("652fd3156dd5da0c"),
    idempotency_sql.create_table,
    db.step(
      "create_account",
      """
        create table account (
          id bigserial primary key,
          name text not null,
          role text not null check (role in ('reseller', 'manager')),
          token_hash bytea unique);
        insert into account (name, role) values ('admin', 'manager')
        """,
    ),
    db.step(
      "create_product_line",
      "create table product_line (id bigserial primary key, name text not null unique)",
    ),
    db.step(
      "create_company_and_site",
      """
        create table company (
          id bigserial primary key,
          name text not null,
          parent_id bigint references company check (parent_id <> id));
        create index company_by_parent on company (parent_id, id);
        create table site (
          id bigserial primary key,
          name text not null,
          company_id bigint not null references company);
        create index site_by_company on site (company_id, id)
        """,
    ),
    // The lower a claim's seniority, the earlier it was registered.
    db.step(
      "create_claim",
      """
        create table claim (
          id uuid primary key,
          reseller_id bigint not null references account,
          seniority bigserial not null,
          scope jsonb not null,
          site_id bigint references site
            generated always as ((scope -> 'target' ->> 'site')::bigint) stored,
          company_id bigint references company
            generated always as ((scope -> 'target' ->> 'company')::bigint) stored,
          value_cents bigint not null,
          outcome text not null,
          registered_at timestamptz not null,
          last_day date not null,
          check (num_nonnulls(site_id, company_id) = 1),
          unique (reseller_id, id));
        create index claim_by_reseller on claim (reseller_id, registered_at, id);
        create index claim_by_time on claim (registered_at, id);
        create index claim_by_site on claim (site_id, last_day);
        create index claim_by_company on claim (company_id, last_day)
        """,
    ),
    db.step("create_btree_gist", "create extension if not exists btree_gist"),
    db.step(
      "create_protection",
      """
        create table protection (
          claim_id uuid not null,
          reseller_id bigint not null,
          site_id bigint not null references site,
          product_line_id bigint not null references product_line,
          first_day date not null,
          last_day date not null check (last_day >= first_day),
          primary key (claim_id, site_id, product_line_id),
          foreign key (reseller_id, claim_id) references claim (reseller_id, id),
          constraint one_holder_a_day exclude using gist (
            site_id with =, product_line_id with =, daterange(first_day, last_day, '[]') with &&));
        create index protection_by_site on protection (site_id, product_line_id, last_day)
        """,
    ),
    db.step("add_claim_withdrawn_at", "alter table claim add column withdrawn_at timestamptz"),
    db_rules.on_delete("protection_is_kept", "protection", "false"),
    db_rules.on_update(
      "only_withdrawal_ends_protection",
      "protection",
      "exists (select 1 from claim where claim.id = old.claim_id and withdrawn_at is not null)",
    ),
    db.step(
      "create_acquisition",
      """
        create table acquisition (
          id bigserial primary key,
          company_id bigint not null references company,
          acquirer_id bigint not null references company,
          former_parent_id bigint references company,
          recorded_by bigint not null references account,
          recorded_at timestamptz not null,
          site_ids bigint[] not null,
          newcomer_ids uuid[] not null)
        """,
    ),
    db.step(
      "add_acquisition_settlement",
      """
        alter table acquisition
          add column status text not null default 'pending',
          add column settled_by bigint references account,
          add column settled_at timestamptz,
          add column settled_proposal jsonb,
          add check ((status = 'pending') = (settled_proposal is null));
        create index acquisition_by_status on acquisition (status, id)
        """,
    ),
    // In these rules `now()` is when the transaction began, which is never after its turn did.
    db_rules.on_insert(
      "protection_fits_its_claim",
      "protection",
      """
        exists (
          select 1 from claim
          where claim.id = new.claim_id and withdrawn_at is null
            and new.first_day >= (greatest(registered_at, now()) at time zone 'UTC')::date
            and new.last_day = claim.last_day
            and scope -> 'product_lines' @> to_jsonb(new.product_line_id))
        """,
    ),
    db_rules.on_update(
      "protection_ends_with_its_claim",
      "protection",
      "exists (select 1 from claim where claim.id = new.claim_id and claim.last_day = new.last_day)",
    ),
    db_rules.on_update(
      "protection_stays_in_place",
      "protection",
      """
        (new.claim_id, new.site_id, new.product_line_id, new.first_day)
          = (old.claim_id, old.site_id, old.product_line_id, old.first_day)
        """,
    ),
    db_rules.on_update(
      "claim_only_changes_by_withdrawal",
      "claim",
      """
        (new.id, new.reseller_id, new.seniority, new.scope, new.registered_at)
          = (old.id, old.reseller_id, old.seniority, old.scope, old.registered_at)
        and old.withdrawn_at is null
        and new.last_day = (new.withdrawn_at at time zone 'UTC')::date
        and new.last_day between (now() at time zone 'UTC')::date and old.last_day
        and not exists (
          select 1 from protection where claim_id = new.id and protection.last_day <> new.last_day)
        """,
    ),
    db_rules.on_update("settlement_is_final", "acquisition", "old.status = 'pending'"),
    db_rules.on_insert("new_company_has_a_top", "company", has_a_top),
    db_rules.on_update("moved_company_has_a_top", "company", has_a_top),
    // An index of `acquisition.site_ids`, so that a claim on one site needn't read a whole family.
    // A trigger fills it, which also covers what an older build records during an upgrade.
    db.step(
      "create_acquired_site",
      """
        create table acquired_site (
          site_id bigint not null,
          acquisition_id bigint not null,
          primary key (site_id, acquisition_id));
        create function index_acquired_sites() returns trigger language plpgsql as $$
          begin
            insert into acquired_site select unnest(new.site_ids), new.id;
            return null;
          end $$;
        create trigger index_acquired_sites after insert on acquisition
          for each row when (cardinality(new.newcomer_ids) > 0)
          execute function index_acquired_sites();
        insert into acquired_site select unnest(site_ids), id from acquisition where status = 'pending'
        """,
    ),
    // A request that has lapsed is still stored as pending (`extensions.as_of`).
    db.step(
      "create_extension",
      """
        create table extension (
          id uuid primary key,
          claim_id uuid not null,
          reseller_id bigint not null,
          days integer not null check (days between 1 and 90),
          reason text not null,
          new_last_day date not null,
          requested_at timestamptz not null,
          status text not null default 'pending' check (status in ('pending', 'approved', 'denied')),
          answered_by bigint references account,
          answered_at timestamptz,
          check ((status = 'pending') = (answered_by is null)),
          check ((status = 'pending') = (answered_at is null)),
          foreign key (reseller_id, claim_id) references claim (reseller_id, id));
        create unique index one_pending_request on extension (claim_id) where status = 'pending';
        create index extension_by_claim on extension (claim_id, requested_at, id);
        create index extension_by_reseller on extension (reseller_id, requested_at, id);
        create index extension_by_time on extension (requested_at, id)
        """,
    ),
    db_rules.on_insert("request_starts_pending", "extension", "new.status = 'pending'"),
    db_rules.on_delete("request_is_kept", "extension", "false"),
    db_rules.on_update(
      "request_is_answered_once_by_a_manager",
      "extension",
      """
        (new.id, new.claim_id, new.days, new.reason, new.new_last_day, new.requested_at)
          = (old.id, old.claim_id, old.days, old.reason, old.new_last_day, old.requested_at)
        and old.status = 'pending'
        and exists (select 1 from account where account.id = new.answered_by and role = 'manager')
        """,
    ),
    db_rules.on_update(
      "approval_extends_its_claim",
      "extension",
      """
        new.status <> 'approved' or exists (
          select 1 from claim where claim.id = new.claim_id and last_day = new.new_last_day)
        """,
    ),
    db_rules.on_update(
      "only_withdrawal_shortens_protection",
      "protection",
      """
        new.last_day > old.last_day
          or exists (select 1 from claim where claim.id = old.claim_id and withdrawn_at is not null)
        """,
    ),
    db_rules.drop("only_withdrawal_ends_protection"),
    // An approval only fits the last day that it was asked from, so it can't be counted again.
    db_rules.on_update(
      "claim_is_only_withdrawn_or_extended",
      "claim",
      """
        (new.id, new.reseller_id, new.seniority, new.scope, new.registered_at)
          = (old.id, old.reseller_id, old.seniority, old.scope, old.registered_at)
        and old.withdrawn_at is null
        and case when new.withdrawn_at is not null then
          new.last_day = (new.withdrawn_at at time zone 'UTC')::date
          and new.last_day between (now() at time zone 'UTC')::date and old.last_day
        else
          old.last_day >= (now() at time zone 'UTC')::date
          and new.last_day < (new.registered_at at time zone 'UTC')::date + 270
          and exists (
            select 1 from extension
            where claim_id = new.id and status = 'approved'
              and new_last_day = new.last_day and new_last_day = old.last_day + days)
        end
        and not exists (
          select 1 from protection where claim_id = new.id and protection.last_day <> new.last_day)
        """,
    ),
    db_rules.drop("claim_only_changes_by_withdrawal"),
    // A late approval can't change past days, so it gives its claim a second row for each slot.
    db.step(
      "index_protection_by_first_day",
      """
        create unique index concurrently if not exists protection_key
          on protection (claim_id, site_id, product_line_id, first_day)
        """,
    ),
    db.step(
      "key_protection_by_first_day",
      """
        alter table protection
          drop constraint protection_pkey,
          add constraint protection_pkey primary key using index protection_key
        """,
    ),
    db_rules.on_update(
      "ended_protection_is_final",
      "protection",
      "old.last_day >= (now() at time zone 'UTC')::date",
    ),
    // Protection that has ended stays behind. That goes by `clock_timestamp()`, since it may have
    // ended while the approval waited for its turn.
    db_rules.on_update(
      "claim_is_withdrawn_or_extended_in_time",
      "claim",
      """
        (new.id, new.reseller_id, new.seniority, new.scope, new.registered_at)
          = (old.id, old.reseller_id, old.seniority, old.scope, old.registered_at)
        and old.withdrawn_at is null
        and new.last_day >= (now() at time zone 'UTC')::date
        and case when new.withdrawn_at is not null then
          new.last_day = (new.withdrawn_at at time zone 'UTC')::date
          and new.last_day <= old.last_day
        else
          old.last_day + 7 >= (now() at time zone 'UTC')::date
          and new.last_day < (new.registered_at at time zone 'UTC')::date + 270
          and exists (
            select 1 from extension
            where claim_id = new.id and status = 'approved'
              and new_last_day = new.last_day and new_last_day = old.last_day + days)
        end
        and not exists (
          select 1 from protection
          where claim_id = new.id and protection.last_day <> new.last_day
            and protection.last_day >= (clock_timestamp() at time zone 'UTC')::date)
        """,
    ),
    db_rules.drop("claim_is_only_withdrawn_or_extended"),
    // A jsonb value can't be as large as a proposal can, so `settled_proposal` only has those that
    // older builds settled. A declined acquisition may have neither.
    db.step(
      "add_acquisition_proposal_text",
      """
        alter table acquisition
          add column proposal_text text,
          drop constraint acquisition_check,
          add constraint settlement_keeps_its_proposal check (
            status = 'declined' or (status = 'pending') = (settled_proposal is null and proposal_text is null))
            not valid
        """,
    ),
    // The sets in `claim.scope`, as sorted arrays, so that a statement can pick out the part that
    // it needs. A trigger fills it, which also covers what an older build saves during an upgrade.
    db.step(
      "create_claim_scope",
      """
        create table claim_scope (
          claim_id uuid primary key,
          product_line_ids bigint[] not null,
          carved_site_ids bigint[] not null,
          carved_company_ids bigint[] not null);
        create function sorted_ids(scope jsonb, path jsonpath) returns bigint[] language plpgsql as $$
          begin
            return array(
              select id::bigint from jsonb_array_elements(jsonb_path_query_array(scope, path)) id order by 1);
          end $$;
        create function index_claim_scope() returns trigger language plpgsql as $$
          begin
            insert into claim_scope values (
              new.id, sorted_ids(new.scope, '$.product_lines[*]'),
              sorted_ids(new.scope, '$.carve_outs[*].site'), sorted_ids(new.scope, '$.carve_outs[*].company'));
            return null;
          end $$;
        create trigger index_claim_scope after insert on claim
          for each row execute function index_claim_scope()
        """,
    ),
    db.step(
      "fill_claim_scope",
      """
        insert into claim_scope
        select id, sorted_ids(scope, '$.product_lines[*]'),
          sorted_ids(scope, '$.carve_outs[*].site'), sorted_ids(scope, '$.carve_outs[*].company')
        from claim on conflict do nothing
        """,
    ),
    // A proposal is saved in parts, just before its acquisition is settled.
    db.step(
      "save_proposal_in_parts",
      """
        alter table acquisition
          drop constraint settlement_keeps_its_proposal,
          add constraint settlement_keeps_its_proposal check (
            status in ('pending', 'declined') or num_nonnulls(settled_proposal, proposal_text) = 1)
            not valid
        """,
    ),
    // Nothing reads a pending acquisition's stored proposal, and settling would add to it. So any
    // that was written by hand is cleared.
    db.step(
      "clear_pending_proposals",
      """
        update acquisition set settled_proposal = null, proposal_text = null
        where status = 'pending' and num_nonnulls(settled_proposal, proposal_text) > 0
        """,
    ),
    // This waits for the commit, which a check constraint can't, since the parts are saved while
    // the acquisition is pending. A step from db_rules would copy the whole proposal at each write.
    db.step(
      "refuse_pending_proposals",
      """
        create function refuse_pending_proposal() returns trigger language plpgsql as $$
          begin
            if exists (
              select 1 from acquisition
              where id = new.id and status = 'pending' and num_nonnulls(settled_proposal, proposal_text) > 0)
            then
              raise check_violation using constraint = tg_name, message = 'a pending acquisition has a stored proposal';
            end if;
            return null;
          end $$;
        create constraint trigger pending_has_no_stored_proposal after insert or update on acquisition
          deferrable initially deferred
          for each row when (new.status = 'pending' and num_nonnulls(new.settled_proposal, new.proposal_text) > 0)
          execute function refuse_pending_proposal()
        """,
    ),
  ]
}
