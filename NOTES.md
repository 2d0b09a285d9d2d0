# Notes

## Rules that must always hold
1. Every hour of a wagon's lease belongs to exactly one railway, or is marked as disputed.
2. One railway's word alone never shifts hours to another. While the rulings stay the same, nothing that any one party sends passes an hour from one railway to another, whether it's held, settled or ruled.
3. A closed statement never changes. Later corrections appear as separate adjustments, and a statement plus its adjustments equals the hours as they now stand.
4. A railway pays for an hour only on its own word and another party's, or by a ruling that names it. Only the lessor rules. A railway holds an hour only on two reports that confirm each other, by README.md's rule for trips, whose 2 hours count from the other side's report and not from the nearest trip.
5. An acceptance commits its sender to just the hours and the railway that it accepted.
6. It makes no difference to a timeline how often, or in what order, the reports, offers and rulings on file arrived.
7. A request that was answered with OK is never lost.
8. A report, an offer, an acceptance or a ruling that was answered with OK gets OK when it's sent again, whoever else has left, whatever allowance is used up, and whatever has become of the offer that was accepted.
9. A railway reports and offers only in its own name, and sees only what it's a party to. Only PENDING shows it an offer or a ruling that it didn't make and that doesn't name it.
10. If a journey is truly reported, with clocks within 2 hours of each other, but its last handover by only one side, the final dispute is between exactly that handover's two sides. This covers a wagon that's back with a party at the very moment that it left only if that's a renewal.
11. FLAGGED lists exactly the reports that REPORTS shows that caller as not `paired`.

## Other rules
### Filings
- A report may be dated from 1970 up to 2 hours ahead of the server's clock. That goes for a repeat too, so one can get `ERR future` while the clock is set back. A report may fall outside the wagon's leases.
- A report has to name a wagon that has been leased, a registered place, and a party that has been in TOKENS at any start on this data. In data from a version that didn't record those, each name in a report on file counts too. A revision that was superseded before then may name anybody, and gets `OK superseded`. Names are case-sensitive.
- An offer or a ruling with several faults gets the first of `lessor_only`, `not_railway`, `unknown_wagon`, `unknown_party`, `revision_used`, `unknown_hours` and `quota`. A malformed word comes before all of those.
- An ACCEPT under the revision on file gets `OK duplicate` if that was filed by accepting the same offer, and otherwise `ERR revision_used`, even if an OFFER or another acceptance filed the same terms. Under a lower revision it gets `OK superseded`, whatever it picks. An OFFER that spells out what an ACCEPT filed gets `OK duplicate`.
- Only a reference's highest revision is kept. Revisions end at 2^63 - 1, so a report, an offer or a ruling with that one can't be corrected or withdrawn.

### Timelines and statuses
- If a party reports receiving and giving a wagon at the same moment, it received it first, except that a renewal's return comes before all of that railway's other reports for the moment. The order of the lines in REPORTS and FLAGGED makes no such exception.
- A report that's repeated under another reference, with a time within 24 hours of both the first copy's and the other side's, is taken for the same handover, unless the two copies are of different trips, or it's dated well after the wagon moved on. If its time differs, one of the copies is flagged as unpaired, since two reports pair only if each is the other's nearest. If both sides repeat it and the repeats pair too, all four are flagged as `missing_link`.
- The parties that the reports give a dispute depend on its reason. For `missing_link` they're the holder and whoever next handed the wagon over; for `impossible_journey`, the holder and the parties on either side; for `returned`, the lessor and any railway that README.md's table gives; and for `unreported`, the lessor. Otherwise they're the receiver of the last confirmed handover, and everyone named in a party's latest report that follows or contradicts it. If reports tie, they all count.
- For a dispute's parties, a handover is confirmed once the hour starts at or after both sides' times, however soon the wagon was passed on, and whichever clock is ahead. Like trips are paired off in order, and a side's two different reports for one moment confirm nothing. Of confirmed handovers in a chain, the last goes by each party's own order. If those orders make a circle, its handovers all count.
- When the reports agree on no holder, the reason goes by the newest of the parties' latest reports. That leaves out one whose handover is confirmed, or a repeat of it within 2 hours, once the other side has reported something else. So a giving that's dated over 2 hours after the next confirmed handover is a `conflict`.
- Two reports at different places give `places_differ` only if they would confirm each other by the rule for trips, were all places one.
- A railway's own time for a return is that of its latest report as the hour begins, even if that's a repeat under another reference. A lease that touches the one before is a lease of its own, but one whose end is moved keeps its start.
- Any party can tell which wagons, places and parties exist, and which months are closed. A dispute's line shows its reason and all of its parties to each of them. The quota of adjustments counts those that a party's reports cause for others too, so reaching it says something of their number.

### Leases, places and months
- A change to a lease or a place adjusts closed months, just as a report does. Other writes wait while a place is moved, which can take 10 seconds or more if the whole fleet has been there.
- Months may be closed in any order. Closing one again does nothing.

### Limits
- There's room for 50,000 wagons, and each party may have 10,000 reports, offers and rulings in all on one wagon. Nothing is ever archived.
- A month's allowance goes by the server's clock when the request runs. Nothing carries over, and neither a restart nor setting the clock back renews it. A reference is new only the first time that it's filed, even by a withdrawal. A filing causes all the adjustments that it brings about, for any party. Changes to leases and places use no allowance, and what was used before there were monthly allowances counts toward no month.
- A line may have 1,024 bytes. The connection is closed after 5 minutes of silence.
- Four of a party's requests run at a time, across all of its connections, and each counts until its reply is sent. The rest wait their turn, and get `ERR try_later` after 2 minutes.
- A public address gets 30 wrong tokens, and then one every 2 seconds. Beyond that, a token under 16 bytes gets `ERR try_later` and the connection is closed.

### Starts and upgrades
- The server doesn't start if it can't save a new name in TOKENS.
- A new version rebuilds no stored timeline, so hours keep the holder, reason and parties that an earlier version gave them until the wagon's next change. A closed month then gets adjustments. Sending one of its leases again is such a change. Statuses follow the new version at once.
- FLAGGED's time doesn't grow with the reports on wagons that give its caller no line, since the server saves who has lines on each wagon. The first start on data from before that reviews every wagon, and an earlier version can't open the data afterward. If there's no room to save that, the server still starts, and FLAGGED is slow until a start that has room.
