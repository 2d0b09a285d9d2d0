# Notes

## Open questions for the owner
SPEC.md is silent on these. Each says what the server does today.
- **May the leasing firm rule on a dispute?** No. Hours stay disputed until the railways' own reports agree, so a railway that stays silent, or keeps a false report on file, can keep hours in dispute.
- **Who pays while only one side has reported a handover?** Nobody. The hours from that report on are disputed, even if it comes from a railway that wasn't known to have the wagon.
- **Who pays for an hour in which the wagon changes hands?** The railway that had it when the hour began. Hours and months are in UTC.
- **How close do reports have to be?** The two sides of a handover have to name the same place, and times within 24 hours. Different railways' clocks may be 2 hours apart. A journey is impossible above 160 km/h in a straight line.

## Rules that must always hold
1. Every hour of a wagon's lease belongs to exactly one railway, or is marked as disputed.
2. One railway's word alone never shifts hours to another.
3. A closed statement never changes.
4. Later corrections appear as separate adjustments, and a statement plus its adjustments equals the hours as they now stand.
5. It makes no difference to a timeline how often, or in what order, the reports arrive.
6. A request that was answered with OK is never lost.
7. A railway reports only in its own name, and sees only what it's a party to.

## Other rules
