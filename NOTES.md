# Notes

## Open questions
SPEC.md leaves these open. Each has the answer that the program gives today.

- **How long is "temporary"?** 90 days, counting the day of registration, in UTC. There's no renewal.
- **What are the seniority rules?** A claim that already protects a site and product line keeps it, even against an older claim. One that nobody protects goes to the earliest registered of the active claims that cover it.
- **Does a proposal take effect by itself?** No. A manager accepts or declines it whole. Until then the acquired company's free sites stay free, so a new claim can still take them.
- **Does a claim on a company cover a site that's added later?** Yes, at once and by seniority. That goes by the tree as it stands, whatever became of earlier proposals.
- **Can a company be spun off, or a site closed?** No. A subsidiary can only be acquired by another company.

## Rules that must always hold
1. A site and product line is never protected for two resellers on the same day.
2. An acquisition never takes away a site that my active claim already protected.
3. A rival who is refused or trimmed never learns who I am or what my deal is worth.
4. If I'm first, I get all that I asked for, and never anything that I carved out or didn't ask for.
5. After an acquisition, a free site never goes to a younger claim when my older one covers it too.
6. No company ever owns itself, directly or through others.

## Other rules
