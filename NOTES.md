# Notes

A slot is one product line at one site. In the numbered rules, "I" am a reseller.

## Rules that must always hold
1. A site and product line is never protected for two resellers on the same day.
2. An acquisition never takes away a site that my active claim already protected.
3. The replies that a rival gets only tell it which slots are taken. They never say who I am, what my deal is worth, when my claim ends, whether a slot is reserved or protected, or anything about my requests for more days and their answers.
4. If I'm first, I get all that I asked for that isn't cooling off for me, and never anything that I carved out or didn't ask for.
5. Settling an acquisition never gives a free site to a younger claim when my older one covers it too.
6. No company ever owns itself, directly or through others.
7. My protection stays within my claim's days and product lines, and who held a site on a past day never changes.
8. Accepting a proposal hands out exactly what the manager read, or changes nothing and says why. A settlement is final, and a pending acquisition has no stored proposal.
9. While a proposal waits, no newly registered claim takes a slot that it offers to my claim.
10. A claim only lasts beyond 90 days by the days that a manager approved, and never beyond 270. Each approval counts once, and a late one ends the claim on the same day as a prompt one would have.
11. An extension keeps all that my claim protects without a gap, and takes nothing that another claim protects.
12. My unanswered request stays pending for seven days after my claim expires, unless its new last day passes first, and can never be approved after that.
13. A request that changes something is never carried out with a field of its body ignored.
14. A pending acquisition can always be declined, and that releases what it reserved.
15. However many claims, carve-outs and pending proposals a family has, my claim within the limits is granted, trimmed or refused by the rules, and a manager can add a site.

## Other rules
### Claims
- Days are in UTC. A claim's 90 days, and the 270 in all, count the day of registration.
- There's no limit on what one reseller may claim in all, or how often.
- A manager can't revoke a claim. But any manager can issue a token for any account, and so act as that reseller.
- A refused claim isn't saved, and earns no seniority.
- A reseller's own protection or reservation trims or refuses its next claim, just as a rival's does.
- A claim that went without a slot doesn't pick it up by itself once it's free, whether another claim held it at registration or at a late approval, or it was cooling off. A new claim may then take it.
- A claim on a company covers a site that's added later, at once and by seniority. That goes by the tree as it stands, whatever became of earlier proposals.
- Only an active claim gains from an acquisition or a new site, and what it gains ends when it does.
- A claim keeps a site that's sold out of the family that it named, or moved under one of its carve-outs.
- A carve-out has to be below the target at registration. A carved-out company takes with it all that it owns or later buys.
- A carve-out doesn't follow a subsidiary that leaves it. If the carved-out company's subsidiary moves elsewhere under the target, its sites are proposed for the claim.
- Product lines whose names differ in case or spaces are different lines, so a claim on `Pumps` doesn't keep a rival from `pumps`.

### Extensions
- A claim's reseller may ask for more days once the claim has at most 30 left, counting today.
- A claim has at most one pending request. Asking protects nothing, and the request lapses at once if the claim is withdrawn.
- An answer is final, and stays as it is when the claim ends. After an answer the reseller may ask again, any number of times.
- An approved claim keeps its id and seniority, and gains no slot.
- A pending request's `waiting` goes by the rivals' claims and the tree as they stand, and by what its own claim protects, or protected on its last day if it has expired. It leaves out claims that only overlap on other slots. A request that isn't pending has no such field.
- A request's `answered_by` and `answered_at` are null until it's answered, and stay null if it lapses.
- An answer counts from when its turn begins. So if an approval runs past midnight, reads may show the claim as expired, or the request as lapsed, until it's saved. No rival can take a slot meanwhile.

### Late answers
- Until its request is approved, an expired claim is like any other, and denying leaves it so.
- A late approval makes the claim active again, with no cooling off. The days in between stay as they were (7), so a site's protections show each stretch with its own first and last day.
- It takes back a slot that's only reserved, but not one that another claim protects that day, even a claim that has just been withdrawn.
- It succeeds even if rivals have taken every slot, since the claim's seniority still counts for new sites and acquisitions.
- The claim doesn't gain a site that was added while it was expired, or count as newly covering one that was acquired then. It rejoins the proposals that are still pending.

### Cooling off
- For the 14 days after a claim's last day, each slot that it protected on that day counts as taken for that reseller's new claims. A proposal or a new site can still give the reseller such a slot.
- A claim that's withdrawn on the day it was registered doesn't cool off, however often its reseller does that.
- A claim whose slots are all cooling off is refused with `cooling_off`, whoever holds them now. If only some are, and the rest are taken, it's `already_protected`. So is a claim on the day of the withdrawal, when the slots are still protected.

### Acquisitions
- A company can't be spun off, or a site closed. A subsidiary can only be acquired by another company, so a mistaken acquisition of an independent company can't be undone.
- A proposal doesn't take effect by itself. A manager accepts or declines it whole.
- A proposal is only about the sites that changed hands, and the product lines of the claims that newly covered them. If there are none when it's recorded, the acquisition's status is `nothing_to_settle`.
- A pending proposal follows the claims and the tree as they change, and so does its version, as when a claim that it names is extended. It stays pending even if it comes to have no items.
- Declining doesn't keep a claim from those sites for good. If a later acquisition brings them under another claim, the older one can win them by seniority.

### Reservations
- Reservations follow the proposal as it stands. A slot is released at once if the proposal no longer offers it, and a held slot in the proposal becomes reserved when its holder's protection ends.
- A reservation isn't protection. The site's protections don't list it, and the keeper's claim shows it as `unprotected`.

### Requests
- A body is judged after the caller's role, and before any row is looked up. One that's only white space isn't a JSON object, and gets 400.
- A misspelled filter is ignored, so `GET /claims?stauts=expired` lists active claims too.
- An empty filter on `GET /claims` or `GET /extensions` is malformed, and gets 400. A `claim_id` that's unknown or a rival's lists nothing.
- Replacing a token doesn't stop a request that's already waiting for its turn.

### Waiting and time
- Changes to claims and trees take turns, so the largest registration holds the others up for about ten seconds, and accepting, extending or withdrawing a million slots for 45 to 70. If 14 or more are in progress on one copy of the server, most of its reads wait too.
- Declining gives up on the proposal after about two minutes. A very large proposal or crowded claim can also hold up other requests on its core, for up to 20 seconds at a time.
- A copy of the server that freezes during a change holds up the others' changes for a minute.
- The date comes from the database's clock, whichever copy of the server answers. If that's set back over midnight, new claims get the earlier date, and changes to claims from the later day fail until it catches up.
