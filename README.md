# Wagon Custody Reconciler
A leasing firm's freight wagons pass from railway to railway, and each railway pays for the hours that it holds them. This server works out whose hours those are.

Each railway reports when it gave or received a wagon. The server pairs the two sides of each handover and builds a timeline for each wagon, in which every leased hour either belongs to one railway or is disputed. The parties can settle a dispute by making offers, and the leasing firm can rule where they don't. When the firm closes a month, its statement is fixed for good, and later corrections appear as separate adjustments.

## A first session
Build the server and start it. TOKENS gives each party's name and secret token. `lessor` is the leasing firm, and the others are railways.

    stet build
    export TOKENS=lessor:lessor-demo-token-01,db:db-demo-token-0002,sbb:sbb-demo-token-003
    tmp/main --listen 127.0.0.1:7400

The server reads lines of text over TCP. In a second terminal, define this bash function, which signs in with a token, sends some requests and prints their replies. Its `BYE` isn't a request, so the server ends the connection there.

    call() { (exec 3<> /dev/tcp/127.0.0.1/7400; printf '%s\n' "LOGIN $1" "${@:2}" BYE >&3; sed '1d;$d' <&3); }

### Billing a month
The lessor registers a place, leases the wagon w1 for January, and delivers it to db. On 5 January, db hands it to sbb. Both sides report each handover. A report has a reference that its author chooses, such as `b2`, and a revision, which starts at 1. Then the lessor closes the month.

    call lessor-demo-token-01 'PLACE basel 47.55 7.59' \
      'LEASE w1 2026-01-01T00:00:00Z 2026-02-01T00:00:00Z' \
      'GAVE a1 1 w1 db basel 2026-01-01T00:00:00Z'
    call db-demo-token-0002 'RECEIVED b1 1 w1 lessor basel 2026-01-01T00:00:00Z' \
      'GAVE b2 1 w1 sbb basel 2026-01-05T10:00:00Z'
    call sbb-demo-token-003 'RECEIVED c1 1 w1 db basel 2026-01-05T10:00:00Z'
    call lessor-demo-token-01 'CLOSE 2026-01' 'TIMELINE w1' 'STATEMENT 2026-01'

The output ends with the wagon's timeline and the month's statement, which gives each railway's agreed and disputed hours.

    OK 2
    w1 2026-01-01T00:00:00Z 2026-01-05T10:00:00Z 106 held db
    w1 2026-01-05T10:00:00Z 2026-02-01T00:00:00Z 638 held sbb
    OK 2
    w1 db 106 0
    w1 sbb 638 0

### Correcting a report
sbb now says that it got the wagon three hours later, so it sends its report again as revision 2.

    call sbb-demo-token-003 'RECEIVED c1 2 w1 db basel 2026-01-05T13:00:00Z' DISPUTES

One railway's word can't move those hours to another, so they're disputed.

    OK filed
    OK 1
    w1 2026-01-05T10:00:00Z 2026-01-05T13:00:00Z 3 disputed times_differ db,sbb

### Settling the dispute
The dispute would end if either railway corrected its time to match the other's. Here sbb instead offers that db pays for the three hours, and db finds that offer in PENDING and accepts it.

    call sbb-demo-token-003 'OFFER o1 1 w1 2026-01-05T10:00:00Z 2026-01-05T13:00:00Z db'
    call db-demo-token-0002 PENDING 'ACCEPT b3 1 sbb o1 1' 'STATEMENT 2026-01' 'HOURS 2026-01'

db's statement still says 106 hours, since January is closed, but HOURS shows that it now pays for 109.

    OK filed
    OK 1
    sbb OFFER o1 1 w1 2026-01-05T10:00:00Z 2026-01-05T13:00:00Z db
    OK filed
    OK 1
    w1 db 106 0
    OK 1
    w1 db 109 0

`call db-demo-token-0002 ADJUSTMENTS` lists the two adjustments that make up the difference, one for the correction and one for the settlement.

## Running it for real
- Make each token from 16 random bytes, written as text such as hex. A token can't have a space in it. The server starts with one that does, but its owner can't sign in.
- Add `--tls-cert FILE --tls-key FILE`, so that callers have to use TLS.
- To add or remove a railway, change TOKENS and restart the server. A railway that's been removed can't sign in, but its reports still count, and others' reports may still name it.
- The data is saved in the folder that DATA names, or else in ./data.
- **Stop the server before you restore its data.** If the folder is replaced while it runs, it can go on answering OK, and those writes aren't in the restored data.

## The protocol
A request is one line of words, and the first request has to be `LOGIN token`. A name is 1 to 40 ASCII letters, digits or any of `-_.`, a time is in RFC 3339, and a month is written as `2026-01`. Hours and months are in UTC.

A rejected request gets `ERR` and a word, and changes nothing. src/rejection.stet explains the words, apart from `bad_login` and `try_later`. The server closes the connection after `ERR bad_login` or `ERR bad_request`. After `ERR try_later` or no reply, a write may or may not have been saved, and it's safe to send it again.

### Writes
| Request | What it does |
|-|-|
| `GAVE ref revision wagon to place time` | Reports giving a wagon to another party. |
| `RECEIVED ref revision wagon from place time` | Reports receiving one. |
| `OFFER ref revision wagon start end railway` | Proposes that the railway pays for those whole hours. |
| `ACCEPT ref revision author their-ref their-revision` | Files an offer of the caller's own, with the wagon, hours and railway of the one that the last three words pick. |
| `WITHDRAW ref revision` | Takes back a report, an offer or a ruling. |
| `RULE ref revision wagon start end railway` | Rules that the railway pays for those whole hours. Only for the lessor, as are the next four. |
| `PLACE name latitude longitude` | Registers or moves a place. |
| `LEASE wagon start end` | Adds a lease of whole hours, or moves the end of the one with that start. |
| `UNLEASE wagon start` | Removes a lease that was entered by mistake. |
| `CLOSE month` | Fixes the statement of a month that's over. |

A wagon's delivery and its return are handovers like any other, with `lessor` as one side.

Reports, offers, acceptances, rulings and withdrawals are all called *filings*. `ref` is the caller's own name for a filing, and its revisions count from 1. To correct a filing, send it with a higher revision. The highest revision counts, whenever it arrives, and the reply is `OK filed`, `OK duplicate` or `OK superseded`. All kinds of filing share the caller's references, so a higher revision may replace one kind with another.

An offer or a ruling can't name `lessor` as the railway. A new or corrected one gets `ERR unknown_hours` unless each of its hours is in the caller's own TIMELINE, or in the offer or ruling that it replaces on that wagon. Once it's filed, it counts for whichever of its hours are leased.

ACCEPT files an offer like any other, so the same rules apply to it, and it stays as it is if the original is corrected or withdrawn. To be filed, it has to pick another party's offer, at exactly that revision, from the caller's PENDING. Otherwise it gets `ERR unknown_offer`, which comes after `revision_used` and before `unknown_hours`. To accept only some of an offer's hours, send an OFFER for those.

In each calendar month, a party may use 1,000,000 new references and cause 1,000,000 adjustments. A request that needs more gets `ERR quota`, and can be sent again next month.

### Queries
| Query | Each line of the reply |
|-|-|
| `TIMELINE wagon` | `wagon start end hours held railway`, the same with `settled` or `ruled`, or `wagon start end hours disputed reason parties` |
| `DISPUTES [after]` | The same, for the disputed hours of all wagons |
| `REPORTS wagon` | `status author request`, where the status is `paired`, `unpaired`, `times_differ`, `missing_link` or `impossible_journey` |
| `FLAGGED [after]` | The same, for all wagons' reports whose status isn't `paired` |
| `OFFERS wagon` | `author request`, for each offer and ruling, in order of start, author and reference |
| `PENDING [after]` | The same, for all wagons' offers and rulings that cover an hour in the caller's DISPUTES |
| `HOURS month [after]` | `wagon party agreed disputed`, as the hours stand now |
| `STATEMENT month [after]` | The same, as they stood when the month was closed |
| `ADJUSTMENTS [after]` | `number made-at month wagon party agreed disputed`, to be added to that month's statement |

The reply is `OK n` and then n lines. If it's `OK n more x`, ask again with x as `after`. The lessor gets all the lines, and a railway gets only those that name it, except from PENDING. Only hours that have ended are shown or counted.

A disputed hour counts for each party to the dispute, and the line for `lessor` counts every disputed hour once. Each caller's adjustments are numbered from 1 with no gaps, so the lessor's number for one may differ from the railway's.

A report's status goes by just the reports that the caller can see, and is the first of these that fits:
- `impossible_journey` if it's too far from its author's previous or next report.
- `missing_link` if its author has two paired receipts with no giving between them, or two paired givings with no receipt, even if no hour is in dispute. A pair whose times differ counts here too. Only its author and the lessor see this status.
- `times_differ` for both reports of a pair whose times are more than 2 hours apart.
- `paired` if the other side has reported the same handover, and otherwise `unpaired`.

## Who holds an hour
An hour goes to the railway that had the wagon when the hour began, if both sides of that handover agree.

To decide that, the server takes each party's latest report, by the time of the handover, as of the hour's start. A railway holds the hour if all of these are true:
- Its report says that it received the wagon.
- The giver's report names the same parties and place, with a time within 24 hours.
- The two reports confirm each other, by the rule for trips below.
- None of the last four rows of this table applies.

Otherwise the hour is disputed, for one of these reasons.

| Reason | Meaning |
|-|-|
| `unreported` | Nobody has reported a handover yet. |
| `unconfirmed` | Only one side has reported the latest handover, or a side has two different reports for that moment. If the sides differ on both place and time, the hours between their times get this reason too. |
| `times_differ` | The two sides name the same place, and the hour begins between their times. |
| `places_differ` | The two sides name different places, and both of their times have come. |
| `conflict` | A third party's latest report says that it gave the wagon over 2 hours after the handover, or received it any time from 2 hours before. |
| `missing_link` | A later report has someone else handing the wagon over, and the holder didn't report giving it away by then, allowing 2 hours for others' clocks. |
| `impossible_journey` | The holder next gave the wagon away at a place that it couldn't reach at 160 km/h in a straight line. |
| `returned` | The wagon is back with the lessor, but is still leased. The railway that returned it is a party only in a lease that started before its own time for the return. |

**The rule for trips** matters when a wagon makes the same trip more than once. A party's two givings are of different trips if it reported a receipt between them, and so are two receipts with a giving between. Among its trips with the same parties and place, the other side's report confirms only the nearest, the earlier on a tie, and any within 2 hours of that report. A trip is as near as the nearest of its reports. So on a daily shuttle, yesterday's receipt doesn't confirm today's giving.

**To renew a lease,** both sides can report the return and the new delivery for the same moment. If the railway's last report before that moment is a receipt, the return came first, and the railway holds the hours on both sides of it.

## Who pays for an hour
A railway pays for the hours that it holds, unless an offer or a ruling says otherwise. Each hour is judged in three steps, from what's on file, however that arrived.
1. The reports make it held or disputed, as above.
2. If it's held, and an offer names another railway, it's disputed as `contested`, with its holder as a party. Every disputed hour gains as parties its offers' authors and the railways that they name. If every party has made an offer, and all the offers name one railway, it's `settled` on that railway.
3. If it's still disputed, and its rulings name one railway, it's `ruled` to that railway, party or not. If they name several, or if another railway holds it or has it settled, it's disputed as `contested`. Its parties are then the lessor, the railways that the rulings name, and its railway or parties from step 2. A ruling that agrees with step 2 changes nothing.

Held, settled and ruled hours all count as agreed. Within a lease, neighboring hours that read alike make one line. REPORTS and FLAGGED ignore offers and rulings.

**No settlement is final,** even in a closed month. Withdrawing an offer can reopen the dispute. So does a later report or offer that adds a party to the hour, even one from a railway that never had the wagon, until that party offers the same or the lessor rules.

**The lessor may overrule a held or settled hour by sending both an offer and a ruling.** Its offer puts the hour in dispute at step 2, and its ruling decides it at step 3.

## When reports are wrong
### Wrong times
One wrong time can dispute whole stays, and not just the hours between the two sides' times. Say that sbb gets a wagon from db at 10:00 and passes it to fs at 12:00, but db dates its giving 15:00. All of db's stay and all of fs's are disputed until that's corrected. FLAGGED shows the two reports to compare, as `times_differ`.

Smaller errors can dispute whole stays too, with nothing in FLAGGED, because each pair is within 2 hours. That happens if db dates its giving 11:30, sbb dates its receipt 10:00 and its giving 10:20, and fs dates its receipt 09:20. To find such errors, compare the times in REPORTS.

A report that's repeated under another reference, but dated well after the wagon moved on, disputes the next railway's stay. FLAGGED shows the repeat to its author, but not to that railway.

### False reports
A railway may report on a wagon that it never had, since a true report has to count while the giver is silent. Like any report that only one side has made, a stranger's report disputes the hours from its own time on. It also disputes the stay before it, as `missing_link`, unless that holder reported giving the wagon away. That's so even if the report is dated long after the lease and the month is closed. The holder's FLAGGED doesn't show the report unless it names the holder.

A false receipt can make the railway that it names a party, and not its author, since the stay before it is disputed with the supposed giver. If no leased hour comes after the receipt, it makes its author a party to nothing.

Where a false report does make its author a party, the author can read that dispute's lines. They tell it who last held the wagon, which other railways are involved, and for which leased hours. It can try other times and other wagons, and then withdraw the report, which leaves no sign unless a closed month was touched. While it's a party, it can also read those hours' offers and rulings in PENDING, and make an offer that outlasts the report.

### Trips that can't be told apart
The server can't tell some trips apart if they have the same parties and place. One side's report can then make an hour held for a trip that it never reported.
- It confuses trips that are within 2 hours of the other side's report, since clocks may be that far apart.
- It takes a second trip within 24 hours for a repeat, if its author didn't report the wagon's way back between the two. That includes a wagon that came back at the very moment that it left, unless that was a renewal.
- It takes two trips within 24 hours for one handover whose times differ, if one side reported only the first, and the other only the second.

## What's proved, and what's only tested
`stet prove --thorough` checks the proofs, which hold for every input. `stet test --thorough --scripts` runs the tests, which try many inputs but not all.

### Proved
The following are proved of the stored data, after any run of requests to a new server. src/promises.stet states them.
- Each leased hour is in its wagon's timeline exactly once, as one railway's or as disputed, and no other hour is.
- A railway holds a leased hour if, and only if, the reports and places now on file give it that hour by the rules above, and no offer or ruling for it names another railway. That includes the rules for trips and renewals, so it holds an hour only on two reports that confirm each other.
- A railway pays for an hour only on its own report and another party's, on its own offer and another party's, or by the lessor's ruling.
- A railway never pays for an hour while a ruling for it names another. While an offer names another, it pays only by a ruling.
- Offers and rulings decide who pays as steps 2 and 3 say, except that a railway never settles with itself alone. **Who the reports make parties to a dispute is only tested, and so is whether its settlement waits for the right ones.**
- While an hour's rulings stay the same, nothing that one party sends passes the hour from one railway to another. One party can still put it in dispute, and then nobody pays for it.
- A closed month's statement plus its adjustments equals its hours now, agreed and disputed, for each wagon and party.

The following are proved of every request.
- A request runs in the name of the party that signed in, and counts toward that party's limit on requests at once. It changes no other party's filings.
- Only the lessor changes a lease or a place, or closes a month, and a filing never does.
- Unless the request is rejected, the place or lease is saved as it was sent, the lease is removed, or the month is closed.
- A filing that gets OK is kept as it was sent if its revision is the highest so far. A repeat or an older revision changes nothing.
- An ACCEPT files one offer, with the wagon, hours and railway of the revision that it picked. Nothing that others send later changes that offer. Like any filing, it replaces what its sender had under that reference, even a report.
- A filing that gets OK takes from its caller's allowance for the month just the new reference and the adjustments that it adds, and never overdraws it.
- A filing that got OK gets it again, and then changes nothing, whatever requests and changes to TOKENS came between, and whatever allowance is left. The exception is a report that's in the future because the server's clock has been set back.
- No request changes a closed month's statement, reopens the month, or changes or removes an adjustment.

The proofs trust the store's library to save a change whole, and to discard a rejected one. Nothing rechecks data that an earlier version saved. The proofs also take the code's word for which hours and moments a month has, and for whether one place can be reached from another in time. Those two are only tested.

Every change is also checked, as it runs, to leave the stored timelines with as many hours in total as the leases.

### Only tested
Everything else is only tested, including the following.
- A dispute's reason and its parties match those of a slow model, and the stored ones are up to date whatever the order of arrival.
- A true journey, with clocks within 2 hours of each other, has no `unconfirmed` hour if both sides report it all. If only one side has reported its last handover, just that handover's two sides dispute it.
- A railway is a party to the dispute if another's report takes an hour from it.
- A request gets `ERR unknown_hours` just when it should, and ACCEPT takes just the offers in its caller's PENDING. OFFERS and PENDING list the right lines, and hours that read alike make one line.
- A report gets the right status, and no name decides it. A time that's over 2 hours out is flagged, and a link that's left out of a journey is either disputed or flagged.
- FLAGGED has just the lines of REPORTS that aren't `paired`, on old data too, and it doesn't read the reports of a wagon that gives its caller no line.
- Only four of a party's requests run at once, so that one party can't crowd out the others.
- Each start records the names in TOKENS, and a report can't name any other. Reports that were saved before those names were recorded can still be sent again.
- An allowance is 1,000,000, outlasts a restart, and refuses only a request that it has no room for.
- Valid requests are accepted, and a change to one lease, place or report leaves the caller's others alone.
- Tokens are checked and requests are read correctly, and a reply shows what's stored.
- A railway gets all of its lines, and erasing whatever it isn't a party to changes no reply to its queries. For PENDING, it's a party to the offers and rulings on its disputes. NOTES.md lists what it can still learn, and how long a reply takes isn't tested.
- A request that was answered with OK survives a crash or a power failure. A server on a full disk starts, and answers queries and repeats.

slow/largest.sh runs the built server with the most wagons, the most reports, offers and rulings on one wagon and the most references in a month that the quotas in NOTES.md allow. It also corrects a place that all of those wagons have visited, and times FLAGGED on a clean fleet with 1,560,000 reports. It takes about an hour.
