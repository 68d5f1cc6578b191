# Reviews

The five bugs below have since been fixed, and so has the ignored body. Each review says how things stood at its own commit.

## 2027-01-08, at 1ff822b

### What was tried
The built program ran on Postgres, with a database clock that could be moved. These all gave the answers that the rules call for:
- The ticket's seven cases, late approvals after a rival's claim, a new site or an acquisition, and approvals that wait for their turn past midnight on days 90 and 97.
- Strangers, rivals, odd text, ids and dates, paging, and repeats under an `Idempotency-Key`.
- Two approvals, a denial and two rivals' claims at once on two copies, and killing the server during a late approval of 100,000 slots.
- Claims with 200,000 sites, 2,000 product lines or 30,000 carve-outs, and all of slow/grown.py.

Families with many separate claims showed two bugs.

### Bugs
1. **A recorded acquisition can be neither accepted nor declined, and its slots stay reserved.**
   - Input: Acme has one site, and Ann claims Acme on 20 product lines. Bolt has 9,001 sites, and Bo claims 9,000 of them, one claim each, on the same lines. Record that Acme buys Bolt, which gets 201. Then six other resellers each claim Acme on those 20 lines and one more of their own, and are trimmed. Read the acquisition, and accept its version, or decline it.
   - Right answer: 200. The proposal has 180,020 slots, and just 20 are free. NOTES.md lets a manager accept up to 1,000,000 free slots, and decline even a larger proposal.
   - What it did: reading gets 200, but accepting and declining both get 500, "this needs more than a request's memory limit". It stays `pending`, and a claim on Bolt's free site, on one of the 20 lines, gets `already_protected`. So nobody can have those slots. With 10 to 15 later claims the 500 mostly says "it failed". Declining only worked once all but five of them were withdrawn.
2. **An acquisition far below the stated sizes can't be recorded.**
   - Input: Acme has one site, and Ann claims Acme on 100 product lines. Bolt has 4,000 sites, and Bo claims each separately on the same lines. Record that Acme buys Bolt.
   - Right answer: 201, with a proposal of 400,000 slots that all stay with Bo. README.md says that there's enough memory for two million sites, or a proposal of eight million slots.
   - What it did: 500 for memory, on both tries, and Bolt stays independent. With 2,000 sites it works.
   - It also gets 500 for memory with 10,000 separately claimed sites on 20 lines and five claims on the buyer (four work). It gets 500 for CPU time with 1,000 unclaimed sites and 1,000 claims on the buyer, each on its own line (600 work).

### For the owner to decide
Each of these was seen. Most are in NOTES.md or README.md, but could hurt a user.
- **The extra week holds nothing for the reseller.** If Bo claims Akron on day 91, or gains it from a proposal that's accepted then, approving Ann's request still gets 200. Her claim is `active` and protects nothing, and the reply doesn't tell the manager so.
- **A rival can empty a late approval at no cost.** Bo claims Akron on day 92 and withdraws at once, so he doesn't cool off. The manager sees nobody `waiting`, and approves that day. Ann's claim doesn't get Akron back, though it's free from day 93. She can claim it afresh, without her seniority.
- **A late approval misses what arrived in the gap.** A site that Acme adds or buys on day 91 isn't protected or proposed for Ann, even if she's approved later that day. Bo could claim the new site.
- **A late approval takes back a slot that's reserved for a rival.** Accepting the proposal as it was read then gets `proposal_changed`.
- **A manager can act as anyone.** One issued a reseller's token, which locked the reseller out, and withdrew its claim. A manager can also issue a token for the admin's account, and keep using it after its own is replaced. `ADMIN_TOKEN` still works meanwhile, so the admin wouldn't notice.
- **One reseller can hold up everyone.** Behind 16 claims of 200,000 slots sent at once, a rival's claim on one site took 119 s, and a read 34 s.
- **A mistaken acquisition of an independent company can't be undone.**
- **A carved-out company's subsidiary is proposed for the claim** once it moves elsewhere under the target, though rule 4 says "never anything that I carved out".
- **Timing tells a reserved slot from a protected one** (rule 3). In each of three runs of 200 refusals, the median was about 0.4 ms slower for the reserved one.
- **If the database's clock is set back a day,** withdrawing a claim from the later day gets 400 "a value is invalid", and adding a site under it gets 500.
- **Very large replies have limits that README.md doesn't give.** Retrying a claim of 200,000 slots under its key got 409 `already_done`, without the claim's id. With 100 claims of about 50,000 carve-outs each, `GET /claims` gets 507, for managers too, unless it's given a smaller `limit`.

## 2027-01-08, at f9b3a04

### What was tried
This review looked where the one above didn't. The code is the same, so that one's bugs are still open. The built program ran on Postgres, and these all gave the answers that the rules call for:
- Upgrading a database that an older build (64023ab) had filled, and a dump and restore. That database's defaults were another time zone, another date style and repeatable read, and two copies were raced on it.
- Cutting the database's connections, hanging up, freezing one of two copies, and SIGTERM, each during an acceptance of 100,000 slots. A claim that timed out while it waited for its turn saved nothing.
- Lists, claims, a late approval and an acceptance among a million sites and 200,000 claims. A large claim after many small ones, or beside a stream of large reads.
- Families 99 levels deep with a company for each site: accepting a million slots took 64 s, and reading a claim of three million 36 s.
- Misspelled, repeated and mistyped JSON fields, README.md's example, slow/held.py and slow/declined.py.

All three bugs are a 500, "this needs more than a request's memory limit", on valid input. None gave a wrong holder or lost data.

### Bugs
1. **Small pending acquisitions can stop resellers from claiming the buyer, on any product line.**
   - Input: Acme has 2,000 sites. Ann makes 20 claims on Acme, each on its own line, and each carving out the same 1,000 sites. Acme buys 400 companies of one site each, and their proposals are left pending. Bo then claims Acme on a line that nobody has claimed.
   - Right answer: 201 `granted`, with 2,400 slots. He's first (rule 4), and far below the limit of 200,000.
   - What it did: 500, on both tries, and Ann got the same. With 300 pending it works, and so it does once all 400 are accepted.
   - It also tells a reserved slot from a protected one (rule 3). Bo's copy of one of Ann's claims gets 500 while the 400 slots are reserved, and 409 `already_protected` once they're protected.
   - With 20,000 sites, and ten claims of 10,000 carve-outs each, 50 pending acquisitions are enough (25 work).
2. **One reseller can stop managers from adding a site to a customer, or recording even its smallest purchase.**
   - Input: Acme has 20,000 sites. Ann claims Acme again and again on one line, each time carving out all but one site, a different one. Each gets 201. After 200 such claims, record that Acme buys a company with one site. After 400, add a site to Acme.
   - Right answer: 201 for both, with the one new slot proposed for her oldest claim, or protected by it. NOTES.md puts no limit on how often a reseller may claim.
   - What it did: 500 for both, and the site isn't added. Recording works after 100 claims, and adding a site after 300. No route lets a manager revoke the claims, which last 90 days.
3. **An acquisition of two million sites can't be recorded if each has its own company.**
   - Input: Ann claims Acme on one line. Bolt has 2,000,000 subsidiaries with one site each, and no claims. Record that Acme buys Bolt.
   - Right answer: 201. README.md's Limits say that there's enough memory for two million sites.
   - What it did: 500, on both tries, and Bolt stays independent. It works with 1,500,000 subsidiaries, or with all the sites in one company. A claim on that Bolt also gets 500, where it should get 400 `too_large`.

### For the owner to decide
Each of these was seen.
- **Approving and withdrawing ignore a body, and are final.** A manager who approved a request for 30 days with `{"days": 5}` granted all 30. A reseller who withdrew with a list of `product_lines` lost the whole claim. Registering refuses a field that it doesn't know.
- **A misspelled filter is ignored.** `GET /claims?stauts=expired` lists active claims too.
- **`Pumps`, `pumps` and `Pumps ` with a space are three product lines.** Claims on one don't keep rivals from the others, and no route renames or removes a line.
- **Replacing a token doesn't stop a request that's waiting for its turn.** A withdrawal went through two minutes after its token was replaced.
- **An older copy that's left running in an upgrade disagrees with the new one.** The build from before late answers (9ba5637) shows a request in its extra week as `lapsed`, and refuses to withdraw a claim that was approved late, with 409 "it already exists". README.md doesn't say to stop the older copies first.
