// Bodies that a route has no use for.
import keys { KeyChecks }
import server/scenarios
import ../helpers {
  acquire, admin, ann_id, approve, ask, claim_path, company, on_day, refusal, register,
  request_path, site, skip_days,
}
import ../main { fake_keys, with_resellers, with_server }

with scenarios
with Keys, KeyChecks = fake_keys()

test "an answer to a request takes no fields" {
  with_resellers((ann, _, _) => {
    path = claim_path(register(ann, site(1)))
    skip_days(84)
    asked = ask(ann, path, 30)
    (approval, denial) = ("{request_path(asked)}/approve", "{request_path(asked)}/deny")
    expect refusal(admin().post(approval, `{"days": 5}`)) == "400 unknown_name"
    expect refusal(admin().post(denial, `{"reason": "no progress"}`)) == "400 unknown_name"
    expect admin().post(approval, "[]").status() == 400
    expect admin().post(approval, "5 days", :text).status() == 400
    for verb in [approval, denial] { expect ann.post(verb, `{"days": 5}`).status() == 403 }
    expect ann.get(request_path(asked)).text_at("status") == "pending"
    expect ann.get(path).text_at("last_day") == on_day(90)

    expect approve(asked).status() == 200 and ann.get(path).text_at("last_day") == on_day(120)
  })
}

test "withdrawing, declining and issuing a token take no fields" {
  with_resellers((ann, bo, _) => {
    registered = register(ann, site(1), lines: [1, 2])
    _ = (register(ann, company(4)), acquire(6, acquirer_id: 4))
    path = claim_path(registered)
    for (caller, wrong_role, route, body) in [
      (ann, admin(), "{path}/withdraw", `{"product_lines": [2]}`),
      (admin(), ann, "/acquisitions/1/decline", `{"site_ids": [6]}`),
      (admin(), ann, "/accounts/{ann_id}/token", `{"expires": "2027-02-01"}`),
    ] {
      expect refusal(caller.post(route, body)) == "400 unknown_name"
      expect wrong_role.post(route, body).status() == 403
    }

    expect ann.get(path).body == registered.body
    expect admin().get("/acquisitions/1").text_at("status") == "pending"

    rivals = bo.post("{path}/withdraw", `{"x": 1}`)
    nobodys = bo.post("/claims/00000000-0000-4000-8000-000000000000/withdraw", `{"x": 1}`)
    expect rivals.status() == nobodys.status() and rivals.body == nobodys.body

    // `curl -d` calls any body a form.
    expect admin().post("/acquisitions/1/decline", "\{}", :form).text_at("status") == "declined"
  })
}

// This finds each route by itself, including any that are added later. It doesn't know which role
// and which kind of id a route takes, so it tries them all.
test "every route that changes something refuses a body that it can't use in full" {
  with_resellers((ann, _, _) => {
    for (method, pattern) in scenarios.served_routes() {
      if method is "GET" | "HEAD" { continue }
      expect method == "POST"
      for body in [
        `{"surplus": 1}`,
        `{"surplus": null}`,
        "[]",
        "null",
        "5",
        `"a"`,
        "a",
        "\{",
        " ",
      ] {
        replies = ["1", "00000000-0000-4000-8000-000000000000"]
          .flat_map(
            id => [admin(), ann].map(caller => caller.post(pattern.replace(":id", id), body))
          )
          .filter(reply => reply.status() is not 403 | 404)
        expect not replies.is_empty() and replies.all(reply => reply.status() == 400)
        expect replies.all(reply => reply.contains("surplus") == body.contains("surplus"))
      }
    }
  })
}

test "a body may have 1 MiB, and no more" {
  with_server(() => {
    body = `{"name":"Acme"}`
    expect admin().post("/companies", body.pad_end(1_048_576)).status() == 201
    expect admin().post("/companies", body.pad_end(1_048_577)).status() == 413
  })
}

test "a claim's target and carve-outs have no field that's ignored" {
  with_resellers((ann, _, _) => {
    for unit in [`{"company": 2, "site": 3}`, `{"company": 2, "surplus": 1}`] {
      expect register(ann, unit).status() == 400
      expect register(ann, company(1), carve_outs: [unit]).status() == 400
    }
  })
}
