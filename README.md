# Reseller Deal Claims

An HTTP service on Postgres that gives 90 days of exclusivity to the first reseller who registers a deal. A reseller claims one site, or a company with its subsidiaries, for some product lines. The service walks the customer's family tree and grants, trims or refuses the claim. When a channel manager records an acquisition, it finds the new overlaps and proposes who keeps what, and the free slots that it offers are reserved until a manager answers. A manager can extend a claim to as much as 270 days, and may answer its reseller's request up to a week after it expires. Once a claim ends, its reseller has to wait 14 days to claim the same slots again. A slot is one product line at one site. NOTES.md has the rules.

## Running it

It needs Postgres 14 or later, with the btree_gist extension that comes with it.

    stet build
    export ADMIN_TOKEN=$(openssl rand -hex 16)    # the first manager's token
    kit/bin/with-database tmp/main &              # on a development database, unless DATABASE_URL is set

It listens on `HOST` and `PORT`, by default 127.0.0.1:8080, and `HOSTS` lists any other names that it answers to. Several copies can share a database. When you upgrade, stop the older ones, which may show a settled acquisition's proposal wrongly.

    call() { curl -s "127.0.0.1:8080$2" -H "Authorization: Bearer $1" ${3:+--json "$3"}; echo; }
    call $ADMIN_TOKEN /accounts '{"name": "Ann Systems", "role": "reseller"}'
    call $ADMIN_TOKEN /accounts '{"name": "Bo Supply", "role": "reseller"}'
    ANN=$(call $ADMIN_TOKEN /accounts/2/token '{}' | jq -r .token)
    BO=$(call $ADMIN_TOKEN /accounts/3/token '{}' | jq -r .token)
    call $ADMIN_TOKEN /product-lines '{"name": "Pumps"}'
    call $ADMIN_TOKEN /companies '{"name": "Acme"}'
    call $ADMIN_TOKEN /companies '{"name": "Bolt"}'
    call $ADMIN_TOKEN /companies/1/sites '{"name": "Akron"}'
    call $ADMIN_TOKEN /companies/2/sites '{"name": "Boise"}'
    call $ADMIN_TOKEN /companies/2/sites '{"name": "Butte"}'

    # Ann gets Acme, and Bo gets Bolt without Butte. Bo is refused Akron.
    call $ANN /claims '{"target": {"company": 1}, "product_lines": [1], "value_cents": 9000000}'
    call $BO /claims '{"target": {"company": 2}, "carve_outs": [{"site": 3}], "product_lines": [1], "value_cents": 400000}'
    call $BO /claims '{"target": {"site": 1}, "product_lines": [1], "value_cents": 100000}'

    # Acme buys Bolt. Bo keeps Boise, and Ann gains Butte.
    SEEN=$(call $ADMIN_TOKEN /acquisitions '{"company_id": 2, "acquirer_id": 1}' | jq '.proposal | {version}')
    call $ADMIN_TOKEN /acquisitions/1/accept "$SEEN"

## Routes

| Route | Who | What it does |
|-|-|-|
| `GET`, `POST /accounts` | Managers | Lists accounts, or adds one from a `name` and a `role`, which is `reseller` or `manager` |
| `POST /accounts/:id/token` | Managers | Issues a token, and ends the last one. `ADMIN_TOKEN` works until the setting is changed |
| `POST /product-lines`, `/companies`, `/companies/:id/sites` | Managers | Adds one from a `name`. A company may have a `parent_id` |
| `GET /product-lines`, `/companies`, `/companies/:id`, `/sites`, `/sites/:id` | Any account | Filter companies by `?name=` or `?parent_id=`, and sites by `?company_id=` |
| `POST /claims` | Resellers | Answers 201 with the `outcome` `granted` or `trimmed`, or refuses with 409. The target and each carve-out is `{"site": id}` or `{"company": id}` |
| `GET /claims`, `/claims/:id` | Its reseller, managers | One claim shows what it has `protected` today, and what it covers that's `unprotected`. Filter the list by `?status=`, which is `active`, `expired` or `withdrawn`, and by `?ends_by=2027-05-29` |
| `POST /claims/:id/withdraw` | Its reseller | Ends the claim at the end of today |
| `POST /claims/:id/extensions` | Its reseller | Asks for 1 to 90 more `days`, with a `reason` of up to 500 characters. Answers 201, or 409 with the first that applies of `not_active`, `already_pending`, `too_early` and `too_long` |
| `GET /extensions`, `/extensions/:id` | Its reseller, managers | Newest first. Filter by `?claim_id=`, and by `?status=`, which is `pending`, `approved`, `denied` or `lapsed`. A manager who reads one pending request also gets the rivals' claims that are `waiting` for its slots |
| `POST /extensions/:id/approve`, `/extensions/:id/deny` | Managers | Answers it, or gets 409 `not_pending`. A request stays pending for seven days after its claim expires, but not past its `new_last_day`. Approving moves the claim and all that it protects to that day. An expired claim gets back, from today, whatever it last protected that no other claim now does |
| `GET /sites/:id/protections` | Any account | Who protects the site today, or `?on=2027-03-01`. A reseller sees only itself |
| `POST /acquisitions` | Managers | Moves the company under its acquirer, and returns a proposal |
| `GET /acquisitions`, `/acquisitions/:id` | Managers | `?status=pending` lists those that wait for an answer |
| `POST /acquisitions/:id/accept`, `/acquisitions/:id/decline` | Managers | Settles it. Accepting takes the proposal's `version`, and gets 409 `proposal_changed` if that has changed, or else 409 `too_large` if it's over the limit below |

Each item of a proposal has a product line, some sites, their `keeper`, the `others` that overlap there, and a `basis`: `already_protected`, `seniority` or `uncontested`. A list has up to 100 `items`, and a `next` to pass as `?after=`. A write can be retried under an `Idempotency-Key` header. One whose body has a field that it doesn't take gets 400 `unknown_name`. Issuing a token, withdrawing, approving, denying and declining take none, so send them `{}` or no body.

## Limits

- **Bodies.** A request's body can't be larger than 1 MiB.
- **Families.** A family has at most 100 levels.
- **Registering.** The target's sites, counting any that are carved out, times the product lines can't exceed 200,000. A claim may grow past that afterwards. There's memory for a target of at least 2,000,000 companies. Retrying a very large claim under its `Idempotency-Key` gets 409 `already_done`, and not the first reply.
- **Crowded families.** The memory for registering or adding a site doesn't grow with the family's claims, carve-outs or pending proposals. The time does, and a request has two minutes. Each took under 3 s with 100,000 claims, with 8,000,000 carve-outs, and with 1,000 pending acquisitions under 2,000 claims. They took up to 10 s with 500 claims of 10,000 product lines, and registering took 23 s with 100,000 sites pending under 8,000,000 carve-outs.
- **Accepting.** A proposal may newly protect at most 1,000,000 slots. Those that are already protected don't count. A larger one stays pending and keeps its reservations, and can be declined.
- **Reading.** A claim is shown in full up to at least 3,000,000 slots, protected and unprotected together. Withdrawing or extending one that protects that many holds up other changes for three to six minutes. `GET /claims` can get 507 when claims have huge carve-outs, and then needs a smaller `limit`.
- **Time.** A request gets 503 if it isn't done in two minutes. Withdrawing, accepting and declining get ten minutes, and approving gets twenty.
- **Memory.** Reading or answering an acquisition may use 2 GiB. Recording one, registering or reading a claim, or reading a request to extend one, may use 1 GiB, and other requests 256 MiB.

An acquisition's size depends on its claims as well as its sites. Up to these sizes it can be recorded, read and answered, and keeps its proposal. "Its claims" are the active ones on what's bought, or on its old or new owners.

| What | Up to | Measured with | Seconds to record |
|-|-|-|-|
| Sites | 2,000,000 | 99 levels above them | 48 |
| Companies | 2,000,000 | One site each | 59 |
| Slots in the proposal | 8,000,000 | 800 sites on 10,000 product lines, and 2,000,000 on four | 3 to 59 |
| Times that the proposal names a claim, as a `keeper` or among `others` | 2,000,000 | 1,000,000 items, and 1,000,000 free slots | 9 |
| Protected slots at its sites, on any product line | 1,000,000 | 500 sites on 2,000 lines, and 9,999 on 100 | 9 |
| Its claims | 100,000 | 200 sites under them all | 7 |
| Its claims' product lines, added up | 2,000,000 | 200 claims on 10,000 lines each | 5 |
| Each claim's product lines times the acquired sites under its target, added up | 20,000,000 | 1,000 claims over 20,000 sites, and the two rows above | 7 |
| Its claims' carve-outs, added up | 8,000,000 with up to 20,000 sites. With more sites it's fewer in proportion, down to 80,000 | Carved-out sites, and carved-out companies | 7 to 59 |

Those were measured on four cores, and a busy machine can take several times as long. Beyond them, recording may get 500 or 503, and changes nothing. Later claims can also take a pending proposal beyond them, and then reading or accepting it may fail. It can always be declined, but the declined acquisition may have no `proposal`.

## What's proved, and what isn't

The numbers are those of the rules in NOTES.md. No proof can see what a SQL statement does. So each starts from the sites, claims and slots that were found, and ends at the values that are handed over to be saved. Finding the right ones, and saving them, are only tested. Where a proof says who may change something, it covers the functions that make that change, and wouldn't notice SQL that made it some other way.

Proved:
- **Claims (1, 4).** A claim covers exactly its product lines at the sites under its target, less its carve-outs. A new claim gets each of those slots that isn't cooling off or taken (protected or reserved), from that day until it ends, and nothing else. Rivals only get it refused if no slot is left. The reason is cooling off just when it covers some slots and all of them are cooling off. Its 90 days, each refusal's code and the checks on a request's input are only tested.
- **Refusals (3).** A registration's reply, whether it grants or refuses, says just one thing about rivals: which of the slots that it asked for are taken. It doesn't say whether they're protected or reserved. That other routes reveal nothing is only tested.
- **Proposals (2, 5).** A proposal has each acquired slot that a claim newly covers, and no others. A protected slot stays with its holder, and a free one goes to the oldest active claim that covers it. The other active claims that cover it are its `others`. Deciding which claims newly cover a slot is only tested.
- **Reservations (9).** A new claim is kept from every slot of a pending proposal, provided that the registration finds the same sites and claims as the proposal does. It may leave out other product lines, and carve-outs elsewhere. That it finds them, and counts no other slot as reserved, is only tested.
- **Settling (2, 8).** Accepting a proposal protects exactly its free slots, each for its keeper, from that day until the keeper's claim ends. That proposal has the version that the manager sent, which is a SHA-256 hash of everything in it. Accepting never protects more than 1,000,000 slots, and only gets `too_large` if the version is right and there are more free slots than that. Recording or declining an acquisition adds no protection, and no acquisition ends any. That a pending proposal can always be declined (14) is only tested.
- **Asking for more days (10).** A request gets the first refusal that applies. Otherwise its new last day is later by exactly the days asked for, and no later than the claim's 270th.
- **Approving (10).** An approval, prompt or late, ends the claim on the request's new last day. Protection that has already ended starts again on the day of the approval. Which slots it keeps or gives back, and until when (11), is only tested, and so is when a request lapses (12). That nothing else adds days to a claim, such as a withdrawal, isn't proved, but the database checks it.
- **Who's waiting.** A rival's claim counts as waiting just when it covers a slot that the asking claim holds. Telling which claims are rivals', and listing each once with the oldest first, are only tested.
- **Owners (6).** A company is never moved under itself or a company that it owns, so a move makes no circle of owners.
- **Turns.** A request waits for its turn before it changes protection, adds a site, adds or moves a company, answers a request for more days, or settles an acquisition. The routes that do those, or ask for more days, also wait before they read the trees, claims, requests or acquisitions. No route reads its own machine's clock.

Checked by the database on every write, though not of rows that were stored before a check was added:
- A site and product line has at most one holder on any day (1).
- Protection is never deleted or moved, and only ends early if its claim is withdrawn (2).
- Protection is for one of its claim's product lines, never starts in the past or before the claim, and ends when the claim does. Once it has ended it never changes, even if the claim is approved late (7). The database doesn't check that the claim covers the site.
- A claim is withdrawn at most once, and that neither adds days nor takes away any that have passed (7).
- A claim's last day only moves later by the days of an approved request, once for each, and never past its 270th day (10). All of its protection that hasn't ended by the commit moves with it (11).
- A claim isn't extended once it's withdrawn, or by a transaction that begins more than seven days after its last day, or after its new one (12).
- A claim has at most one pending request. A request is answered at most once, in a manager's name, and is never deleted (10).
- A settled acquisition isn't changed, and a pending one has no stored proposal (8).
- No company owns itself (6).

Only tested:
- The SQL that walks the trees, takes turns, and loads and saves claims, and that valid requests succeed. Random histories are compared with a plain model of the rules, including reservations, extensions, late answers, who's waiting, cooling off, each proposal in full and who held each site on past days. Two real copies of the server are raced.
- That large families fit in a request's memory: up to 200,000 sites, 100 levels, 100 product lines or 100 overlapping claims, and a million sites times product lines. slow/resell_a_million_protected_slots.py, which is run by hand, tries that many that are already protected.
- The limits above. The gate refuses and declines proposals of up to six million slots, and reads claims of three million that are mostly unprotected. It extends a claim of 200,000, and lets it cool off, and approves another late. By hand, slow/extend_three_million_slots.py accepts exactly a million at a time, and reads, extends, restores and withdraws three million that are protected. slow/decline_whatever_was_recorded.py declines ever larger proposals, until one can't be recorded, and slow/settle_at_each_size_limit.py takes an acquisition of each size in the table through each route.
- That an acquisition can always be declined, and that this releases its slots (14). The gate grows proposals until they're too large for memory, and slow/decline_beyond_time_limit.py until they take too long.
- That claims and new sites follow the rules in a crowded family (15), with up to 100,000 claims, 8,000,000 carve-outs or 1,000 pending acquisitions.
- That a claim on one site is about as quick inside a pending acquisition of 30,000 sites as outside it.
- That a new site goes to the oldest claim that covers it.
- That every route that changes something refuses a field that it doesn't take, and a body that isn't a JSON object (13).
- That the SQL walks end on a circle of owners.
- That no route tells a reseller more about its rivals than which sites and product lines are taken. A scene is played with different rivals, values, dates, targets, carve-outs and numbers of claims, and the reseller's replies have to match byte for byte. They also have to match whether a slot is reserved or protected, and whatever extensions a rival asked for or was given, in time or late (3). Nothing checks how long a reply takes, and a slow one can show that someone is making a large change. Refusing a reserved slot also takes slightly longer than refusing a protected one.
