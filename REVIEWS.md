# Reviews
Each review says what was seen at its commit. Bugs 1 to 3, and the owner's points 1 and 9, have since been fixed.

## 2027-01-08, at 46d28b4
There are two bugs, in a dispute's parties and its reason. I found none in ACCEPT, the accounts or the saved data.

Each case starts on a new server, with lessor, db, sbb, fs and obb in TOKENS. Dates are in 2026, in UTC. w1 is leased from 1 January to 1 February, and both sides report its delivery to db as the lease starts. Handovers are at basel unless the case says otherwise.

### Bug 1. A dispute gets the wrong parties when a wagon is passed straight on
NOTES.md makes the parties "the receiver of the last confirmed handover, and everyone named in a party's latest report that follows or contradicts it". In each case below, both sides have reported db's giving, and both reports are `paired`. So db should be no party to what comes after it.

**a. The last lessee is drawn into the next lease.**

    db:     GAVE b2 1 w1 lessor basel 2026-02-01T00:00:00Z
    lessor: RECEIVED a2 1 w1 db basel 2026-02-01T00:00:00Z
    lessor: LEASE w1 2026-02-01T00:00:00Z 2026-03-01T00:00:00Z
    lessor: GAVE a3 1 w1 sbb basel 2026-02-01T00:00:00Z
    lessor: CLOSE 2026-02
    lessor: OFFER o1 1 w1 2026-02-01T00:00:00Z 2026-03-01T00:00:00Z sbb
    sbb:    ACCEPT c1 1 lessor o1 1

- Right: February is `disputed unconfirmed lessor,sbb`, and then `settled sbb`. db sees none of it. That's what the server gives if the return is dated one second earlier.
- Seen: it's `disputed unconfirmed db,lessor,sbb`, even after the ACCEPT, so 672 hours go unbilled. db's closed statement for February says `w1 db 0 672`, and its PENDING shows both offers on sbb's lease.

**b. Two clocks are 25 minutes apart.**

    db:  GAVE b2 1 w1 sbb basel 2026-01-05T10:25:00Z
    sbb: RECEIVED c1 1 w1 db basel 2026-01-05T10:00:00Z
    sbb: GAVE c2 1 w1 fs basel 2026-01-05T10:20:00Z
    sbb: OFFER o1 1 w1 2026-01-05T11:00:00Z 2026-02-01T00:00:00Z fs
    fs:  ACCEPT f1 1 sbb o1 1

- Right: the 637 hours from 11:00 are `settled fs`, as they are if db's time is 10:19.
- Seen: they stay `disputed unconfirmed db,fs,sbb`. db's FLAGGED is empty, so it has nothing to correct.

**c. The railway that's said to have the wagon is left out.**

    db:     GAVE b2 1 w1 sbb basel 2026-01-01T01:00:00Z
    sbb:    RECEIVED c1 1 w1 db basel 2026-01-01T01:00:00Z
    sbb:    GAVE c2 1 w1 fs basel 2026-01-01T01:00:00Z
    lessor: CLOSE 2026-01

- Right: 743 hours are `disputed unconfirmed fs,sbb`. Those are the parties if sbb's giving is dated 01:01.
- Seen: they're `disputed unconfirmed db,sbb`. The statement has `w1 db 1 743`, and no line for fs. fs's DISPUTES is empty, and its offer to pay from 02:00 gets `ERR unknown_hours`.

### Bug 2. A handover that both sides reported is called `unconfirmed`
Send the three reports of 1b, and the lessor's `PLACE weil 47.59 7.61`. Then:

    fs: RECEIVED f1 1 w1 sbb weil 2026-01-05T10:20:00Z

- Right: the 637 hours from 11:00 are `disputed places_differ fs,sbb`, as they are if db's time is 10:00. README.md keeps `unconfirmed` for a handover that only one side has reported, or a side with two reports for one moment.
- Seen: `disputed unconfirmed db,fs,sbb`, which sends the parties looking for a report that isn't missing. If fs reports basel at 12:00 instead, the hour from 11:00 is likewise `unconfirmed`, and not `times_differ`.

### For the owner to decide
These follow the written rules, but could hurt a user. I saw each of them.
1. **A renewal disputes both leases.** w1 is leased for February too. Both sides report db's return and its new delivery, all at midnight on 1 February. All of January becomes `missing_link`, and all of February `unconfirmed`, though the two agree on everything. NOTES.md's rule that a party "received it first" doesn't suit a return and a delivery.
2. **A whole month can still be disputed with nothing flagged.** On 5 January, db dates its giving 11:30, sbb its receipt 10:00 and its giving 10:20, and fs its receipt 09:20. Each pair is within 2 hours, so FLAGGED is empty, yet all 744 hours are disputed.
3. **A stranger's report reaches back.** NOTES.md says that it disputes the hours "from that report on". But fs's `GAVE x 1 w1 obb basel 2026-12-01T00:00:00Z`, ten months after the lease, disputes all of db's closed January as `missing_link db,fs`. db's FLAGGED shows nothing. It reopens a settlement too, and shows fs its offers.
4. **That dispute can be made to last.** fs then offers January, naming obb, at revision 9223372036854775807, and withdraws its report. Nobody can take that offer back, and the month stays `contested` after fs leaves TOKENS. A ruling does decide it.
5. **An ACCEPT can erase a report.** Under the reference of its sender's own GAVE, with a higher revision, it gets a plain `OK filed`, and the report is gone.
6. **A token with a space in it is taken at the start,** but its owner gets `ERR bad_login`.

### What else I tried, with no fault found
- 3,000 generated journeys with late, lost and repeated reports, and 75,000 offers, acceptances, rulings and withdrawals, eight wagons at a time, while two months were closed. Replies, each party's TIMELINE and every page of PENDING matched my own model of README.md's steps 2 and 3. Statements plus adjustments equaled HOURS, and a restart changed no listing.
- Stopping and killing the server under 24 writers. Every report that got OK was kept.
- Each data file cut short or removed. The server either had every report or refused to start. I also tried a second server on the same data, a link to the folder, and a folder replaced while in use. In that last case it goes on saying OK, and those writes aren't in the replacement, so stop it before a restore.
- Data saved by the build before ACCEPT, and accepting an offer there from a railway that had left.
- Leap seconds, offsets, the years 1970 and 9999, odd numbers, the longest line, a line cut short, bad UTF-8, and bad TOKENS.
- 50,000 wagons with 12 closed months, and 20,000 reports on one of them. Filing those took 5 ms each for the first half and 24 ms for the second. No query took over 0.1 s.

## 2027-01-08, a second look, at 0bc1855
There's one more bug, in how a wagon's trips are told apart. The code is as it was, so bugs 1 and 2 are still open. The numbers go on from the review above, and each case starts as its cases do.

### Bug 3. A report of one trip confirms another trip within 24 hours
A wagon shuttles daily between db and sbb. REPORTS tells the trips apart, but the timeline doesn't.

**a. A railway is billed for a handover that only the other side has reported.** sbb's last two reports are late.

    db:     GAVE b2 1 w1 sbb basel 2026-01-05T08:00:00Z
    sbb:    RECEIVED c1 1 w1 db basel 2026-01-05T08:00:00Z
    db:     RECEIVED b3 1 w1 sbb basel 2026-01-05T16:00:00Z
    db:     GAVE b4 1 w1 sbb basel 2026-01-06T08:00:00Z
    lessor: CLOSE 2026-01

- Right: the 616 hours from b4 on are `disputed unconfirmed db,sbb`. NOTES.md says, "While only one side has reported a handover, the hours from that report on are disputed". c1 is paired with b2, and b3 shows that b4 is a new trip and not a repeat. They are disputed before b4 is sent, and also if it's dated one second later.
- Seen: b4 alone makes them `held sbb`, though FLAGGED calls it `unpaired`. The closed statement says `w1 sbb 624 16`, and those hours aren't in sbb's DISPUTES.
- README.md's "Who holds an hour" gives what was seen, since it looks only at each party's latest report. So it and NOTES.md disagree. If the owner wants README.md's answer, then NOTES.md's rule needs this exception.

**b. A missing report is called `times_differ`.** sbb's first receipt is lost.

    db:  GAVE b2 1 w1 sbb basel 2026-01-05T08:00:00Z
    sbb: GAVE c2 1 w1 db basel 2026-01-05T16:00:00Z
    db:  RECEIVED b3 1 w1 sbb basel 2026-01-05T16:00:00Z
    db:  GAVE b4 1 w1 sbb basel 2026-01-06T08:00:00Z
    sbb: RECEIVED c3 1 w1 db basel 2026-01-06T08:00:00Z

- Right: the 8 hours from b2 on are `disputed unconfirmed db,sbb`, as they are if the second trip is one second later. Only db has reported that handover. c3 is paired with b4, and both sides have reported a return in between.
- Seen: `disputed times_differ db,sbb`, which sends the parties looking for a wrong time, though every time agrees. FLAGGED has just b2, as `unpaired`.

### For the owner to decide
I saw each of these.

7. **A repeat with a later time disputes the next railway's whole stay.** On 5 January, both sides report db's giving to sbb at 10:00, and sbb's to fs at 14:00. db repeats its report under another reference, dated 17:00. NOTES.md says that this "is taken for the same handover", and it's harmless while sbb keeps the wagon. But here fs's 634 hours become 3 of `missing_link db,fs` and 631 of `unconfirmed db,fs,sbb`, as README.md's rules say. db's FLAGGED has the repeat, and fs's has nothing.
8. **A false report can put the blame on another railway.** README.md says that it makes its author a party. But fs's `RECEIVED x 1 w1 obb basel 2026-02-01T00:00:00Z` makes all of January `missing_link db,obb`. fs is a party to nothing, and db can't see whose report it was. obb, which has sent nothing, gets 744 disputed hours.
9. **FLAGGED gets slower with every report ever filed, even when it has nothing to list.** Take 50,000 wagons and ten railways, with a handover a week for a year, which is 5.3 million reports. `OK 0` takes the lessor 13 s and a railway 6 s, where DISPUTES takes 0.3 s. When all eleven ask at once, each waits 73 to 89 s. Four from the lessor held up its own next write for 65 s. Other parties' writes weren't held up.
10. **If both the place and the time differ, the hours between the two times are `unconfirmed`,** though both sides have reported. db gives at basel at 10:00, and sbb receives at weil at 13:00. Only the hours from 13:00 are `places_differ`. It looks like bug 2, but needs no quick handover.

### What else I tried, with no fault found
- slow/largest.sh, which passes, and uses up a month's references. It took about 45 minutes beside my other runs.
- The allowance of adjustments at its real size, with eight connections racing. It stopped at the first request that didn't fit, outlasted a restart, and left repeats, open months and other railways alone. I didn't try the turn of a month on the built server.
- Six runs of 120 wagons, in which leases were added, moved and removed, places were moved and months were closed while 5,700 reports arrived out of order. Each party's TIMELINE, DISPUTES and FLAGGED matched a new server that was given just the final data. Statements never changed, and with their adjustments they equaled its HOURS. ADJUSTMENTS had the right lines and numbers at the edges of its pages.
- 4,000 true journeys with stays of 3 hours or more, in which a third of the handovers lost one side's report. No hour went to a railway that didn't have the wagon, and its true holder was a party to every dispute. That's where bug 3 showed up.
- Journeys between random places, the poles and the date line, within 2 seconds of the limit of 160 km/h on either side. Odd coordinates, months and cursors.
- A limit on file size, and then one on memory. Writes got `ERR try_later`, queries went on, and a restart found just what had got OK. Writes worked again as soon as the limit on file size was lifted.
- TLS, plain text to its port, thousands of requests sent without waiting, a half-closed connection, and lines after a bad one. Four of db's connections that never read held up only db, for under a minute.
- The fleet of point 9 took 0.7 GB and started in 19 s. Closing a month took 0.3 s, and moving a place that every wagon had visited took 12 s.
