# Reseller Deal Claims

An equipment maker promises 90 days of exclusivity to the first reseller who registers a deal. This HTTP service keeps that promise in a Postgres database, even when customers buy each other.

A reseller claims one site, or a company with its subsidiaries, for some product lines. What it gets is counted in *slots*, and a slot is one product line at one site. The service walks the customer's family tree, and then grants the claim, trims it to the free slots, or refuses it. A channel manager can extend a claim to as much as 270 days. Once a claim ends, its reseller has to wait 14 days to claim the same slots again.

When a manager records an acquisition, the service finds the new overlaps and proposes who keeps what. A claim keeps the slots that it already protects, and a free slot goes to the oldest active claim that covers it. Those free slots are reserved until a manager answers, which keeps new claims from them just as protection does.

The service makes three promises:
1. Each slot is protected for at most one reseller on any day.
2. An acquisition never takes away a site that an active claim already protected.
3. A refusal never reveals the rival reseller or the value of its deal.

[What's proved, and what's only tested](#whats-proved-and-whats-only-tested) says how each is checked. SPEC.md is the brief, and NOTES.md has the rest of the rules.

## Trying it

You need Stet, curl, jq, openssl, and Postgres 14 or later with the btree_gist extension that comes with it. Leave `DATABASE_URL` unset, and paste this into bash in the project's folder. It builds the server, which takes a few minutes at first, and runs it on port 8080 with a new, empty database.

```bash
stet build
export ADMIN_TOKEN=$(openssl rand -hex 16)
DATA=$(mktemp -d) kit/bin/with-database tmp/main 2> server.log &
SERVER=$!
curl -fs -o /dev/null --retry 60 --retry-delay 1 --retry-connrefused 127.0.0.1:8080/healthz || cat server.log

post() { curl -sS "127.0.0.1:8080$2" -H "Authorization: Bearer $1" -H "Content-Type: application/json" -d "$3"; }
add() { post $ADMIN_TOKEN "$1" "$2" | jq -c '{id, name}'; }
claim() { post "$1" /claims "$2" | jq -c 'if .code then {code} else {outcome, protected} end'; }

# A manager adds two resellers, a product line and two customers.
add /accounts '{"name": "Ann", "role": "reseller"}'
add /accounts '{"name": "Bo", "role": "reseller"}'
ANN=$(post $ADMIN_TOKEN /accounts/2/token '{}' | jq -r .token)
BO=$(post $ADMIN_TOKEN /accounts/3/token '{}' | jq -r .token)
add /product-lines '{"name": "Pumps"}'
add /companies '{"name": "Acme"}'
add /companies '{"name": "Bolt"}'
add /companies/1/sites '{"name": "Akron"}'
add /companies/2/sites '{"name": "Boise"}'
add /companies/2/sites '{"name": "Butte"}'

# Ann claims Acme. Bo claims Bolt without Butte, and then tries for Akron.
claim $ANN '{"target": {"company": 1}, "product_lines": [1], "value_cents": 9000000}'
claim $BO '{"target": {"company": 2}, "carve_outs": [{"site": 3}], "product_lines": [1], "value_cents": 400000}'
claim $BO '{"target": {"site": 1}, "product_lines": [1], "value_cents": 100000}'

# Acme buys Bolt, and the manager accepts the proposal.
PROPOSAL=$(post $ADMIN_TOKEN /acquisitions '{"company_id": 2, "acquirer_id": 1}' | jq .proposal)
echo "$PROPOSAL" | jq -c '.items[] | {site_ids, keeper: .keeper.reseller_id, basis}'
post $ADMIN_TOKEN /acquisitions/1/accept "$(echo "$PROPOSAL" | jq '{version}')" | jq -c '{status}'

kill $SERVER
```

After the build's messages, it prints these lines. Ann gets Akron, and Bo gets Boise but is refused Akron. In the acquisition, Bo keeps Boise and Ann gains Butte.

```json
{"id":2,"name":"Ann"}
{"id":3,"name":"Bo"}
{"id":1,"name":"Pumps"}
{"id":1,"name":"Acme"}
{"id":2,"name":"Bolt"}
{"id":1,"name":"Akron"}
{"id":2,"name":"Boise"}
{"id":3,"name":"Butte"}
{"outcome":"granted","protected":[{"product_line_id":1,"site_ids":[1]}]}
{"outcome":"granted","protected":[{"product_line_id":1,"site_ids":[2]}]}
{"code":"already_protected"}
{"site_ids":[2],"keeper":3,"basis":"already_protected"}
{"site_ids":[3],"keeper":2,"basis":"uncontested"}
{"status":"accepted"}
```

## Running it for real

Set `DATABASE_URL` to your database, and `ADMIN_TOKEN` to a secret of at least 16 bytes, which is the first manager's token. The server creates its own tables. It listens on `HOST` and `PORT`, by default 127.0.0.1:8080, and `HOSTS` lists any other names that it answers to. Several copies can share a database. When you upgrade, stop the older ones, which may show a settled acquisition's proposal wrongly.

## Routes

Callers send their token as `Authorization: Bearer …`, and bodies as JSON.

| Route | Who | What it does |
|-|-|-|
| `GET /healthz` | Anyone, with no token | Answers 200 once the server is up |
| `GET`, `POST /accounts` | Managers | Lists accounts, or adds one from a `name` and a `role`, which is `reseller` or `manager` |
| `POST /accounts/:id/token` | Managers | Issues a token, and ends the last one. `ADMIN_TOKEN` works until the setting is changed |
| `POST /product-lines`, `/companies`, `/companies/:id/sites` | Managers | Adds one from a `name`. A company may have a `parent_id` |
| `GET /product-lines`, `/companies`, `/companies/:id`, `/sites`, `/sites/:id` | Any account | Filter companies by `?name=` or `?parent_id=`, and sites by `?company_id=` |
| `POST /claims` | Resellers | Answers 201 with the `outcome` `granted` or `trimmed`, or refuses with 409. The target and each carve-out is `{"site": id}` or `{"company": id}`, and `value_cents` has at most 15 digits |
| `GET /claims`, `/claims/:id` | Its reseller, managers | One claim shows what it has `protected` today, and what it covers that's `unprotected`. Filter the list by `?status=`, which is `active`, `expired` or `withdrawn`, and by `?ends_by=2027-05-29` |
| `POST /claims/:id/withdraw` | Its reseller | Ends the claim at the end of today |
| `POST /claims/:id/extensions` | Its reseller | Asks for 1 to 90 more `days`, with a `reason` of up to 500 characters. Answers 201, or 409 with the first that applies of `not_active`, `already_pending`, `too_early` and `too_long` |
| `GET /extensions`, `/extensions/:id` | Its reseller, managers | Newest first. Filter by `?claim_id=`, and by `?status=`, which is `pending`, `approved`, `denied` or `lapsed`. A manager who reads one pending request also gets the rivals' claims that are `waiting` for its slots |
| `POST /extensions/:id/approve`, `/extensions/:id/deny` | Managers | Answers it, or gets 409 `not_pending`. A request stays pending for seven days after its claim expires, but not past its `new_last_day`. Approving moves the claim and all that it protects to that day. An expired claim gets back, from today, whatever it last protected that no other claim now does |
| `GET /sites/:id/protections` | Any account | Who protects the site today, or `?on=2027-03-01`. A reseller sees only itself |
| `POST /acquisitions` | Managers | Moves the company under its acquirer, and returns a proposal |
| `GET /acquisitions`, `/acquisitions/:id` | Managers | `?status=pending` lists those that wait for an answer |
| `POST /acquisitions/:id/accept`, `/acquisitions/:id/decline` | Managers | Settles it. Accepting takes the proposal's `version`, and gets 409 `proposal_changed` if that has changed, or else 409 `too_large` if it's over the limit below |

Each item of a proposal has a product line, some sites, their `keeper`, the `others` that overlap there, and a `basis`: `already_protected`, `seniority` or `uncontested`. A list has up to 100 `items`, and a `next` to pass as `?after=`. A write can be retried under an `Idempotency-Key` header. One whose body has a field that it doesn't take gets 400 `unknown_name`. Issuing a token, withdrawing, approving, denying and declining take none, so send them `{}` or no body.

## Limits

src/budgets.stet sets the memory and the time that each request gets.

- **Bodies.** A request's body can't be larger than 1 MiB.
- **Families.** A family has at most 100 levels.
- **Registering.** The target's sites, counting any that are carved out, times the product lines can't exceed 200,000. A claim may grow past that afterwards. There's memory for a target of at least 2,000,000 companies. Retrying a very large claim under its `Idempotency-Key` gets 409 `already_done`, and not the first reply.
- **Crowded families.** The memory for registering or adding a site doesn't grow with the family's claims, carve-outs or pending proposals. The time does, and a request has two minutes. Each took under 3 s with 100,000 claims, with 8,000,000 carve-outs, and with 1,000 pending acquisitions under 2,000 claims. They took up to 10 s with 500 claims of 10,000 product lines, and registering took 23 s with 100,000 sites pending under 8,000,000 carve-outs.
- **Accepting.** A proposal may newly protect at most 1,000,000 slots. Those that are already protected don't count. A larger one stays pending and keeps its reservations, and can be declined.
- **Reading.** A claim is shown in full up to at least 3,000,000 slots, protected and unprotected together. Withdrawing or extending one that protects that many holds up other changes for three to six minutes. `GET /claims` can get 507 when claims have huge carve-outs, and then needs a smaller `limit`.
- **Time.** A request gets 503 if it isn't done in two minutes. Withdrawing, accepting and declining get ten minutes, and approving gets twenty.
- **Memory.** Reading or answering an acquisition may use 2 GiB. Recording one, registering or reading a claim, or reading a request to extend one, may use 1 GiB, and other requests 256 MiB.

An acquisition's size depends on its claims as well as its sites. Up to these sizes it can be recorded, read and answered, and keeps its proposal. "Its claims" are the active ones on what's bought, or on its old or new owners.

| What | Up to | Measured with | Seconds to record |
|-|-|-|-|
| Sites | 2,000,000 | 99 levels above them | 48 |
| Companies | 2,000,000 | One site each | 59 |
| Slots in the proposal | 8,000,000 | 800 sites on 10,000 product lines, and 2,000,000 on four | 3 to 59 |
| Times that the proposal names a claim, as a `keeper` or among `others` | 2,000,000 | 1,000,000 items, and 1,000,000 free slots | 9 |
| Protected slots at its sites, on any product line | 1,000,000 | 500 sites on 2,000 lines, and 9,999 on 100 | 9 |
| Its claims | 100,000 | 200 sites under them all | 7 |
| Its claims' product lines, added up | 2,000,000 | 200 claims on 10,000 lines each | 5 |
| Each claim's product lines times the acquired sites under its target, added up | 20,000,000 | 1,000 claims over 20,000 sites, and the two rows above | 7 |
| Its claims' carve-outs, added up | 8,000,000 with up to 20,000 sites. With more sites it's fewer in proportion, down to 80,000 | Carved-out sites, and carved-out companies | 7 to 59 |

Those were measured on four cores, and a busy machine can take several times as long. Beyond them, recording may get 500 or 503, and changes nothing. Later claims can also take a pending proposal beyond them, and then reading or accepting it may fail. It can always be declined, but the declined acquisition may have no `proposal`.

## What's proved, and what's only tested

A rule can be checked in three ways. The compiler *proves* some for every input, the *database* refuses any write that breaks others, and the rest are only *tested*. No proof can see what a SQL statement does. So each starts from the sites, claims and slots that were found, and ends at the values that are handed over to be saved. Finding the right ones, and saving them, are only tested. The numbers below are those of the rules in NOTES.md.

### The three promises

**One reseller for each slot (1).** The database refuses a second holder on any day. It's proved that a new claim gets no slot that was found to be taken, and that accepting a proposal only hands out its free slots. Finding the taken slots is only tested, including with two real copies of the server in a race.

**An acquisition takes nothing away (2).** It's proved that a proposal leaves each protected slot with its holder, and that no acquisition calls the function that ends protection. The database also refuses to delete or move protection, or to end it early unless its claim is withdrawn.

**A refusal reveals no rival (3).** It's proved that a registration's reply says just one thing about rivals: which of the slots that it asked for are taken. It doesn't say whether they're protected or reserved. That the other routes reveal nothing is only tested, by playing a scene with different rivals, deals and extensions, and comparing the replies byte for byte. Nothing hides how long a reply takes. A slow one can show that someone is making a large change, and refusing a reserved slot takes slightly longer than refusing a protected one.

### The other rules

| Subject | Proved | Only tested |
|-|-|-|
| Registering (4) | A claim covers exactly its product lines at the sites under its target, less its carve-outs. It gets each of those slots that isn't taken or cooling off, from that day until it ends, and nothing else. Rivals only get it refused if no slot is left. The reason is cooling off just when it covers some slots and all of them are cooling off. | Its 90 days, each refusal's code and the checks on its input are only tested. So is giving a new site to the oldest claim that covers it. |
| Proposals (5) | A proposal has each acquired slot that a claim newly covers, and no others. A free one goes to the oldest active claim that covers it, and the other active claims that cover a slot are its `others`. | Deciding which claims newly cover a slot is only tested. |
| Reservations (9) | A new claim is kept from every slot of a pending proposal, provided that the registration finds the same sites, and the parts of the same claims that bear on them. | That it finds them, and counts no other slot as reserved, is only tested. |
| Settling (8, 14) | Accepting protects exactly the free slots of the version that the manager sent, each for its keeper, until the keeper's claim ends. The version is a SHA-256 hash of the whole proposal. Accepting never protects more than 1,000,000 slots, and only gets `too_large` if the version is right and there are more. Recording and declining add no protection. | That a pending acquisition can always be declined is only tested. |
| Extensions (10 to 12) | A request gets the first refusal that applies. Otherwise its new last day is later by exactly the days asked for, and no later than the claim's 270th. An approval, prompt or late, ends the claim on that day. Protection that has already ended starts again on the day of the approval. | Which slots an approval keeps or gives back, until when, and when a request lapses are only tested. |
| Who's waiting | A rival's claim counts as waiting just when it covers a slot that the asking claim holds. | Telling which claims are rivals', and listing each once with the oldest first, are only tested. |
| Owners (6) | A company is never moved under itself or a company that it owns, so a move makes no circle of owners. | That the SQL walks would end on a circle is only tested. |
| Taking turns | A request waits for its turn before it changes protection or a tree, answers a request for more days, or settles an acquisition. The routes that do those, or ask for more days, also wait before they read what they act on. No route reads its own machine's clock. | The lock behind the turns is only tested. These proofs cover the functions that make each change, and wouldn't notice SQL that made it some other way. |
| Bodies and sizes (13, 15) | Nothing is proved. | Refusing a field that a route doesn't take, and the limits above, are only tested. |

The database also checks these on every write, though not of rows that were stored before a check was added:
- Protection is for one of its claim's product lines, never starts in the past or before the claim, and ends when the claim does. Once it has ended it never changes (7). The database doesn't check that the claim covers the site.
- A claim is withdrawn at most once, and that neither adds days nor takes away any that have passed (7).
- A claim's last day only moves later by the days of an approved request, once for each, and never past its 270th day (10). All of its protection that hasn't ended by the commit moves with it (11).
- A claim isn't extended once it's withdrawn, or by a transaction that begins more than seven days after its last day, or after its new one (12).
- A claim has at most one pending request. A request is answered at most once, in a manager's name, and is never deleted (10).
- A settled acquisition isn't changed, and a pending one has no stored proposal (8).
- No company owns itself (6).

### Running the checks

`stet prove --thorough` runs the proofs, and `stet test --thorough --scripts` runs these tests:
- The scenes in src/scenes/ run the server on Postgres, with a file for each subject. One plays random histories, and compares them with the plain model of the rules in src/model.tests.
- The scripts in test/ run the built program on large inputs. Each begins with the rule or the limit that it guards.

The scripts in slow/ try the largest sizes, including each row of the table of limits. They take up to half an hour each, so run them by hand, as each one's first lines show.
