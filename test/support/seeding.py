"""Loads rows straight into the database, since that many requests would take too long."""
import json
import uuid

from .database import integers_from, run_sql
from .routes import scope


def add_lines(count):
    return integers_from(f"""
      insert into product_line (name) select 'Line ' || n from generate_series(1, {count}) n returning id
    """)


def add_family(sites, levels=1):
    """Returns the top company's id and the sites' ids. The sites are all at the lowest level."""
    companies = integers_from(f"""
      insert into company (id, name, parent_id)
      select id, 'Company', lag(id) over (order by id)
      from (select nextval('company_id_seq') as id from generate_series(1, {levels})) new
      returning id
    """)
    return companies[0], integers_from(f"""
      insert into site (name, company_id) select 'Site', {companies[-1]} from generate_series(1, {sites})
      returning id
    """)


def add_group(subsidiaries):
    """Returns a new company's id and those of its subsidiaries, which have one site each."""
    top, _ = add_family(0)
    return top, integers_from(f"""
      with added as (
        insert into company (name, parent_id) select 'Company', {top} from generate_series(1, {subsidiaries})
        returning id)
      insert into site (name, company_id) select 'Site', id from added returning company_id
    """)


def add_claims(reseller_name, claims):
    """Takes each claim's scope and the slots that it protects, oldest first. Returns their ids."""
    [reseller] = integers_from(f"select id from account where name = '{reseller_name}'")
    ids, asked, held = [], [], []
    for wanted, slots in claims:
        ids.append(str(uuid.uuid4()))
        asked.append(f"{ids[-1]}\t{json.dumps(wanted)}\n")
        held += [f"{ids[-1]}\t{site}\t{line}\n" for site, line in slots]

    run_sql(f"""
      set time zone 'UTC';
      create temporary table asked (id uuid, scope text, position serial);
      create temporary table held (id uuid, site_id bigint, product_line_id bigint);
      copy asked (id, scope) from stdin;\n{"".join(asked)}\\.
      copy held from stdin;\n{"".join(held)}\\.
      insert into claim (id, reseller_id, scope, value_cents, outcome, registered_at, last_day)
        select id, {reseller}, scope::jsonb, 1, 'trimmed', now(), current_date + 89 from asked order by position;
      analyze claim;
      alter table protection disable trigger user;
      insert into protection (claim_id, reseller_id, site_id, product_line_id, first_day, last_day)
        select id, {reseller}, site_id, product_line_id, current_date, current_date + 89 from held;
      set constraints all immediate;
      alter table protection enable trigger user;
    """)
    return ids


def claim_each_site(reseller_name, site_ids, lines):
    return add_claims(
        reseller_name, ((scope({"site": site}, lines), [(site, line) for line in lines]) for site in site_ids)
    )


def add_pending(buyer, count):
    """The buyer buys companies of one site each, which all of its claims newly cover. Returns the sites."""
    return integers_from(f"""
      with bought as (
        insert into company (name, parent_id) select 'Bought', {buyer} from generate_series(1, {count}) returning id),
      sites as (insert into site (name, company_id) select 'Site', id from bought returning id, company_id)
      insert into acquisition (company_id, acquirer_id, recorded_by, recorded_at, site_ids, newcomer_ids)
      select company_id, {buyer}, 1, now(), array[id], array(select id from claim where company_id = {buyer})
      from sites order by id returning site_ids[1]
    """)


def backdate(claim, days):
    """Makes a claim older, since a script can't move the database's clock."""
    run_sql(f"""
      alter table claim disable trigger user;
      alter table protection disable trigger user;
      alter table extension disable trigger user;
      update claim set registered_at = registered_at - interval '{24 * days} hours', last_day = last_day - {days}
        where id = '{claim["id"]}';
      update protection set first_day = first_day - {days}, last_day = last_day - {days}
        where claim_id = '{claim["id"]}';
      update extension set new_last_day = new_last_day - {days} where claim_id = '{claim["id"]}';
      alter table claim enable trigger user;
      alter table extension enable trigger user;
      alter table protection enable trigger user
    """)
