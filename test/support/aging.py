"""Makes a claim older, since a script can't move the database's clock."""
from .customers import ids_from


def backdate(claim, days):
    ids_from(f"""
      alter table claim disable trigger user;
      alter table protection disable trigger user;
      alter table extension disable trigger user;
      update claim set registered_at = registered_at - interval '{24 * days} hours', last_day = last_day - {days}
        where id = '{claim["id"]}';
      update protection set first_day = first_day - {days}, last_day = last_day - {days}
        where claim_id = '{claim["id"]}';
      update extension set new_last_day = new_last_day - {days} where claim_id = '{claim["id"]}';
      alter table claim enable trigger user;
      alter table extension enable trigger user;
      alter table protection enable trigger user
    """)
