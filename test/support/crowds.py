"""Loads claims straight into the database, since that many requests would take too long."""
import json
import os
import subprocess
import uuid

from .customers import ids_from


def scope(target, lines, without=()):
    return {"target": target, "carve_outs": [{"site": site} for site in without], "product_lines": lines}


def add_claims(reseller_name, claims):
    """Takes each claim's scope and the slots that it protects, oldest first. Returns their ids."""
    [reseller] = ids_from(f"select id from account where name = '{reseller_name}'")
    ids, asked, held = [], [], []
    for wanted, slots in claims:
        ids.append(str(uuid.uuid4()))
        asked.append(f"{ids[-1]}\t{json.dumps(wanted)}\n")
        held += [f"{ids[-1]}\t{site}\t{line}\n" for site, line in slots]

    script = f"""
      set time zone 'UTC';
      create temporary table asked (id uuid, scope text, position serial);
      create temporary table held (id uuid, site_id bigint, product_line_id bigint);
      copy asked (id, scope) from stdin;\n{"".join(asked)}\\.
      copy held from stdin;\n{"".join(held)}\\.
      insert into claim (id, reseller_id, scope, value_cents, outcome, registered_at, last_day)
        select id, {reseller}, scope::jsonb, 1, 'trimmed', now(), current_date + 89 from asked order by position;
      analyze claim;
      alter table protection disable trigger user;
      insert into protection (claim_id, reseller_id, site_id, product_line_id, first_day, last_day)
        select id, {reseller}, site_id, product_line_id, current_date, current_date + 89 from held;
      set constraints all immediate;
      alter table protection enable trigger user;
    """
    command = ["psql", "-q1", "-v", "ON_ERROR_STOP=1", os.environ["DATABASE_URL"], "-f", "-"]
    subprocess.run(command, input=script.encode(), check=True)
    return ids


def claim_each_site(reseller_name, site_ids, lines):
    return add_claims(
        reseller_name, ((scope({"site": site}, lines), [(site, line) for line in lines]) for site in site_ids)
    )


def add_pending(buyer, count):
    """The buyer buys companies of one site each, which all of its claims newly cover. Returns the sites."""
    return ids_from(f"""
      with bought as (
        insert into company (name, parent_id) select 'Bought', {buyer} from generate_series(1, {count}) returning id),
      sites as (insert into site (name, company_id) select 'Site', id from bought returning id, company_id)
      insert into acquisition (company_id, acquirer_id, recorded_by, recorded_at, site_ids, newcomer_ids)
      select company_id, {buyer}, 1, now(), array[id], array(select id from claim where company_id = {buyer})
      from sites order by id returning site_ids[1]
    """)
