"""Loads customers straight into the database, since that many requests would take too long."""
import os
import subprocess


def ids_from(statement):
    command = ["psql", "-qAt", os.environ["DATABASE_URL"], "-c", statement]
    return [int(line) for line in subprocess.check_output(command).split()]


def add_lines(count):
    return ids_from(f"""
      insert into product_line (name) select 'Line ' || n from generate_series(1, {count}) n returning id
    """)


def add_family(sites, levels=1):
    """Returns the top company's id and the sites' ids. The sites are all at the lowest level."""
    companies = ids_from(f"""
      insert into company (id, name, parent_id)
      select id, 'Company', lag(id) over (order by id)
      from (select nextval('company_id_seq') as id from generate_series(1, {levels})) new
      returning id
    """)
    return companies[0], ids_from(f"""
      insert into site (name, company_id) select 'Site', {companies[-1]} from generate_series(1, {sites})
      returning id
    """)
