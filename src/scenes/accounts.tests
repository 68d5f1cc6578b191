// Accounts and their tokens.
import keys { KeyChecks }
import server/scenarios { anonymous }
import ../helpers { add_account, add_reseller, ann_id }
import ../main { fake_keys, with_server }

with scenarios
with Keys, KeyChecks = fake_keys()

test "only managers see accounts and hand out tokens, and a new token ends the last one" {
  with_server(() => {
    (ann, meg) = (add_reseller("ann"), add_account("meg", "manager"))
    expect meg.get("/accounts").text_at("items.1.name") == "ann"
    expect ann.get("/accounts").status() == 403 and anonymous().get("/accounts").status() == 401
    expect ann.post("/accounts", `{"name":"eve","role":"manager"}`).status() == 403
    expect ann.post("/accounts/{ann_id}/token", "").status() == 403
    expect meg.post("/accounts/{ann_id}/token", "").status() == 201
    expect ann.get("/accounts").status() == 401
  })
}
