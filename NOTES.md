# Notes

## Open questions
SPEC.md leaves these open. Each has the answer that the program gives today.

- **How long is "temporary"?** 90 days, counting the day of registration, in UTC. There's no renewal, but a reseller may register the same claim again once it has ended, and only it knows that day.
- **What are the seniority rules?** A claim that already protects a site and product line keeps it, even against an older claim. One that nobody protects goes to the earliest registered of the active claims that cover it.
- **Does a proposal take effect by itself?** No. A manager accepts or declines it whole. Until then the acquired company's free sites stay free, so a new claim can still take them.
- **What if an acquisition takes a claim past the size limit?** It gains everything, since the limit is only checked at registration. At a million sites times product lines, accepting or withdrawing holds up other changes for about 50 seconds. At three million, the acquisition can be recorded and declined, but accepting it or showing the claim runs out of memory.
- **Does a carve-out follow a subsidiary that leaves it?** No. If the carved-out company's subsidiary moves elsewhere under the target, its sites are proposed for the claim.
- **Does declining keep a claim from those sites for good?** No. If a later acquisition brings them under another claim, the older one can win them by seniority.
- **Is there a limit on what one reseller may claim, or how often?** No. It could claim every customer, or keep the others waiting with large claims.
- **Does a claim on a company cover a site that's added later?** Yes, at once and by seniority. That goes by the tree as it stands, whatever became of earlier proposals.
- **May a manager revoke a claim?** No. Only its reseller can end it early. But any manager can issue a token for any account, and so act as that reseller.
- **Can a company be spun off, or a site closed?** No. A subsidiary can only be acquired by another company, so a mistaken acquisition of an independent company can't be undone.

## Rules that must always hold
1. A site and product line is never protected for two resellers on the same day.
2. An acquisition never takes away a site that my active claim already protected.
3. A rival who is refused or trimmed never learns who I am or what my deal is worth.
4. If I'm first, I get all that I asked for, and never anything that I carved out or didn't ask for.
5. Settling an acquisition never gives a free site to a younger claim when my older one covers it too.
6. No company ever owns itself, directly or through others.
7. My protection stays within my claim's days and product lines, and who held a site on a past day never changes.
8. Accepting a proposal hands out exactly what the manager read, and a settlement is final.

## Other rules
- A refused claim isn't saved, and earns no seniority.
- A reseller who is refused or trimmed learns which sites and product lines are taken, but not until when.
- A reseller's own protection trims or refuses its next claim, just as a rival's does.
- A trimmed claim doesn't pick up a site by itself when the holder's claim ends. Anyone may then claim that site.
- What a claim gains from an acquisition or a new site ends when the claim does. A withdrawn claim gains nothing.
- A claim keeps a site that's sold out of the family that it named, or moved under one of its carve-outs.
- A carve-out has to be below the target at registration. A carved-out company takes with it all that it owns or later buys.
- A proposal is only about the sites that changed hands, and the product lines of the claims that newly covered them. If there are none, the acquisition's status is `nothing_to_settle`.
- A pending proposal follows the claims and the tree as they change.
- A family has at most 100 levels. A claim's product lines times its target's sites, counting any that are carved out, can't exceed 200,000 when it's registered.
- Changes to claims and trees run one at a time, so the largest claim holds the others up for about ten seconds. If 14 or more are in progress on one copy of the server, most of its reads wait too.
- The date comes from the database's clock, whichever copy of the server answers. If that's set back over midnight, new claims get the earlier date, and changes to claims from the later day fail until it catches up.
