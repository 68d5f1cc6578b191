# Notes

## Open questions
None.

## Rules that must always hold
1. A site and product line is never protected for two resellers on the same day.
2. An acquisition never takes away a site that my active claim already protected.
3. A rival who is refused or trimmed never learns who I am or what my deal is worth, and can't tell from that answer whether a slot is reserved or protected.
4. If I'm first, I get all that I asked for that isn't cooling off for me, and never anything that I carved out or didn't ask for.
5. Settling an acquisition never gives a free site to a younger claim when my older one covers it too.
6. No company ever owns itself, directly or through others.
7. My protection stays within my claim's days and product lines, and who held a site on a past day never changes.
8. Accepting a proposal hands out exactly what the manager read, or changes nothing and says why. A settlement is final.
9. While a proposal waits, no newly registered claim takes a slot that it offers to my claim.
10. A claim only lasts beyond 90 days by the days that a manager approved, each approval counted once, and never beyond 270.
11. An extension keeps all that my claim protects without a gap, and takes nothing that another claim protects.
12. A rival learns nothing of my requests or their answers, except that slots are still taken.
13. My unanswered request stays pending for seven days after my claim expires, unless its new last day passes first, and can never be approved after that.
14. A late approval ends my claim on the same day as a prompt one would have.
15. A request that changes something is never carried out with a field of its body ignored.
16. A pending acquisition can always be declined, and that releases what it reserved.
17. However many claims, carve-outs and pending proposals a family has, my claim within the limits is granted, trimmed or refused by the rules, and a manager can add a site.

A slot is one product line at one site.

## Other rules
### Claims
- A claim lasts 90 days, counting the day of registration, in UTC, unless a manager extends it. No other reseller is told its last day.
- There's no limit on what one reseller may claim in all, or how often.
- A manager can't revoke a claim. Only its reseller can end it early. But any manager can issue a token for any account, and so act as that reseller.
- A claim on a company covers a site that's added later, at once and by seniority. That goes by the tree as it stands, whatever became of earlier proposals.
- A refused claim isn't saved, and earns no seniority.
- A reseller who is refused or trimmed learns which sites and product lines are taken, but not until when.
- A reseller's own protection trims or refuses its next claim, just as a rival's does.
- A trimmed claim doesn't pick up a site by itself when the holder's claim ends. Anyone may then claim that site.
- What a claim gains from an acquisition or a new site ends when the claim does. A withdrawn claim gains nothing.
- A claim keeps a site that's sold out of the family that it named, or moved under one of its carve-outs.
- A carve-out has to be below the target at registration. A carved-out company takes with it all that it owns or later buys.
- A carve-out doesn't follow a subsidiary that leaves it. If the carved-out company's subsidiary moves elsewhere under the target, its sites are proposed for the claim.

### Extensions
- A claim's reseller may ask for 1 to 90 more days, with a reason, once the claim has at most 30 days left, counting today. The 270 days in all count the day of registration.
- A claim has at most one pending request. Asking protects nothing. The request lapses at once if the claim is withdrawn, and otherwise by rule 13, even if it was made before that rule.
- An answer is final, and stays as it is when the claim ends. The reseller may then ask again, any number of times.
- Approving moves the last day of the claim and of all that it then protects. The claim keeps its id and seniority, and gains no slot.
- Approving changes the version of each pending proposal that names the claim. Settled proposals stay as recorded.
- A pending request's `waiting` goes by the rivals' claims and the tree as they stand, and by what its own claim protects, or protected on its last day if it has expired. It leaves out claims that only overlap on other slots. A request that isn't pending has no such field.
- A request's `answered_by` and `answered_at` are null until it's answered, and stay null if it lapses.
- An answer counts from when its turn begins. So if an approval runs past midnight, reads may show the claim as expired, or the request as lapsed, until it's saved. No rival can take a slot meanwhile.
- An empty filter on `GET /claims` or `GET /extensions` is malformed, and gets 400. A `claim_id` that's unknown or a rival's lists nothing.

### Late answers
- Until its request is approved, an expired claim is like any other, and denying leaves it so.
- A late approval makes the claim active again. It protects what it did on its last day, from the day of the approval, with no cooling off. The days in between stay as they were (7), so a site's protections show each stretch with its own first and last day.
- It leaves out any slot that another claim protects on the day of the approval (1, 11), even one that has just been withdrawn. Like a trimmed claim, it doesn't pick that slot up later.
- It takes back a slot that's only reserved, since a prompt approval would have kept it, and the proposal then changes. The owner has settled that.
- It succeeds even if rivals have taken every slot, since the claim's seniority still counts for new sites and acquisitions. The owner has settled that too.
- The claim doesn't gain a site that was added while it was expired, or count as newly covering one that was acquired then. It rejoins the proposals that are still pending.

### Cooling off
- For the 14 days after a claim's last day, each slot that it protected on that day counts as taken for that reseller's new claims. That goes for claims from before there was cooling off, but not for one that was withdrawn on the day it was registered.
- That exception holds however often it's used, which the owner has settled. Resellers need to correct mistakes, and managers can see abuse among the withdrawn claims.
- A claim whose slots are all cooling off is refused with `cooling_off`, whoever holds them now. If only some are, and the rest are taken, it's `already_protected`. So is a claim on the day of the withdrawal, when the slots are still protected.
- Other resellers, proposals and new sites are unaffected. So a proposal can give a slot to a reseller for whom it's cooling off.
- A claim that was trimmed of a slot doesn't pick it up when the cooling off ends.

### Acquisitions
- A company can't be spun off, or a site closed. A subsidiary can only be acquired by another company, so a mistaken acquisition of an independent company can't be undone.
- A claim that already protects a slot keeps it, even against an older claim. One that nobody protects goes to the earliest registered of the active claims that cover it.
- A proposal doesn't take effect by itself. A manager accepts or declines it whole.
- A proposal is only about the sites that changed hands, and the product lines of the claims that newly covered them. If there are none, the acquisition's status is `nothing_to_settle`.
- A pending proposal follows the claims and the tree as they change.
- Declining doesn't keep a claim from those sites for good. If a later acquisition brings them under another claim, the older one can win them by seniority.

### Reservations
- A free slot that a pending proposal would give to a keeper is reserved. A new claim is trimmed or refused just as if it were protected, even one from the keeper's own reseller.
- Reservations follow the proposal as it stands. A slot is released at once if the proposal is declined or no longer offers it, and a held slot in the proposal becomes reserved when its holder's protection ends.
- A reservation isn't protection. The site's protections don't list it, and the keeper's claim shows it as `unprotected`.
- Proposals from before there were reservations have them too, but no claim loses what it was granted.

### Limits and time
- A body is judged after the caller's role, and before any row is looked up. One that's only white space isn't a JSON object, and gets 400.
- A family has at most 100 levels. A claim's product lines times its target's sites, counting any that are carved out, can't exceed 200,000 when it's registered. It may grow past that afterwards.
- Accepting a proposal that would newly protect more than 1,000,000 slots gets 409 `too_large`, unless its version is stale. Slots that are already protected don't count. The acquisition stays pending, with its reservations, and can be declined, and read within README.md's limits.
- A declined acquisition keeps its proposal, unless that's beyond README.md's limits and can't be worked out or saved. It then has no `proposal` field, in the reply or later.
- A claim is shown in full up to at least 3,000,000 slots, protected and unprotected together.
- Changes to claims and trees run one at a time, so the largest registration holds the others up for about ten seconds, and accepting, extending or withdrawing a million slots for 45 to 70. A request gets 503 if it isn't done in two minutes, or ten for withdrawing, accepting or declining, and twenty for an approval. If 14 or more are in progress on one copy of the server, most of its reads wait too.
- Declining gives up on the proposal after about two minutes. A very large proposal or crowded claim can also hold up other requests on its core, for up to 20 seconds at a time.
- A copy of the server that freezes during a change holds up the others' changes for a minute.
- The date comes from the database's clock, whichever copy of the server answers. If that's set back over midnight, new claims get the earlier date, and changes to claims from the later day fail until it catches up.
