# Wagon Custody Reconciler
A leasing firm's server, with a line protocol over TCP. Railways report giving and receiving leased wagons. The server pairs the two sides of each handover, builds a timeline for each wagon, and tells callers their agreed hours, their open disputes, and the adjustments to months that have closed. Parties can settle a dispute by offers, and the leasing firm can rule where they don't.

## Running it
    stet build
    export TOKENS=lessor:lessor-demo-token-01,db:db-demo-token-0002,sbb:sbb-demo-token-003
    tmp/main --listen 127.0.0.1:7400

TOKENS lists the parties. `lessor` is the leasing firm, and the rest are railways. A railway that's taken off the list can't sign in, but its reports still count, and others' may still name it. In real use, make each token from 16 random bytes, and add `--tls-cert FILE --tls-key FILE`. The data is saved in the folder that DATA names, or else in ./data.

Here's a first session, in bash. A line that isn't a request ends the connection, which is what `BYE` is for.

    call() { (exec 3<> /dev/tcp/127.0.0.1/7400; printf '%s\n' "LOGIN $1" "${@:2}" BYE >&3; sed '1d;$d' <&3); }
    call lessor-demo-token-01 'PLACE basel 47.55 7.59' \
      'LEASE w1 2026-01-01T00:00:00Z 2026-02-01T00:00:00Z' \
      'GAVE a1 1 w1 db basel 2026-01-01T00:00:00Z'
    call db-demo-token-0002 'RECEIVED b1 1 w1 lessor basel 2026-01-01T00:00:00Z' \
      'GAVE b2 1 w1 sbb basel 2026-01-05T10:00:00Z'
    call sbb-demo-token-003 'RECEIVED c1 1 w1 db basel 2026-01-05T13:00:00Z'
    call lessor-demo-token-01 'CLOSE 2026-01' 'TIMELINE w1'

The two railways are three hours apart, so that ends with:

    OK 3
    w1 2026-01-01T00:00:00Z 2026-01-05T10:00:00Z 106 held db
    w1 2026-01-05T10:00:00Z 2026-01-05T13:00:00Z 3 disputed times_differ db,sbb
    w1 2026-01-05T13:00:00Z 2026-02-01T00:00:00Z 635 held sbb

Now db offers that sbb pays for those hours. sbb finds the offer in PENDING, on a line that begins `db OFFER o1 1`, and accepts it.

    call db-demo-token-0002 'OFFER o1 1 w1 2026-01-05T10:00:00Z 2026-01-05T13:00:00Z sbb'
    call sbb-demo-token-003 PENDING 'ACCEPT a1 1 db o1 1' \
      'TIMELINE w1' 'STATEMENT 2026-01' ADJUSTMENTS

The 3 hours are now `settled sbb`. sbb's statement still says `w1 sbb 635 3`, and it gets an adjustment that ends with `2026-01 w1 sbb 3 -3`.

**A withdrawn offer reopens the dispute,** even in a closed month. Here the hours go back to `disputed times_differ db,sbb`, with another adjustment.

    call db-demo-token-0002 'WITHDRAW o1 2' DISPUTES

A corrected report can end a dispute too. This one leaves 638 hours `held sbb`.

    call sbb-demo-token-003 'RECEIVED c1 2 w1 db basel 2026-01-05T10:00:00Z' 'TIMELINE w1'

## The protocol
A request is one line of words, and the first has to be `LOGIN token`. A name is 1 to 40 ASCII letters, digits or any of `-_.`, a time is in RFC 3339, and a month is written as `2026-01`.

| Request | What it does |
|-|-|
| `GAVE ref revision wagon to place time` | Reports giving a wagon to another party. |
| `RECEIVED ref revision wagon from place time` | Reports receiving one. |
| `OFFER ref revision wagon start end railway` | Proposes that the railway pays for those whole hours. |
| `ACCEPT ref revision author their-ref their-revision` | Files an offer of the caller's own, with the wagon, hours and railway of the one that the last three words pick. |
| `WITHDRAW ref revision` | Takes back a report, an offer or a ruling. |
| `RULE ref revision wagon start end railway` | Rules that the railway pays for those whole hours. Only for the lessor, as are the next four. |
| `PLACE name latitude longitude` | Registers or moves a place. |
| `LEASE wagon start end` | Adds a lease of whole hours, or moves the end of the one with that start. |
| `UNLEASE wagon start` | Removes a lease that was entered by mistake. |
| `CLOSE month` | Fixes the statement of a month that's over. |

`ref` is the caller's own name for the report, and revisions count from 1. To correct a report, send it with a higher revision. The highest counts, whenever it arrives, and the reply is `OK filed`, `OK duplicate` or `OK superseded`. A wagon's delivery and its return are handovers like any other, with `lessor` as one side.

Offers and rulings share those references, revisions and replies, and a higher revision may replace any kind with another. They can't name `lessor` as the railway. A new or corrected one gets `ERR unknown_hours` unless each of its hours is in the caller's own TIMELINE, or in the offer or ruling that it replaces on that wagon. Once filed, it counts for whichever of its hours are leased.

ACCEPT shares all of that with OFFER. To be filed, it needs another party's offer, at exactly that revision, in the caller's PENDING. Otherwise it gets `ERR unknown_offer`, which comes after `revision_used` and before `unknown_hours`. What it files is an offer like any other, and stays as it is if the original is corrected or withdrawn. To accept only some of an offer's hours, send an OFFER for those.

In each calendar month, in UTC, a party may use 1,000,000 new references and cause 1,000,000 adjustments. A request that needs more gets `ERR quota`, and can be sent again next month.

| Query | Each line of the reply |
|-|-|
| `TIMELINE wagon` | `wagon start end hours held railway`, the same with `settled` or `ruled`, or `wagon start end hours disputed reason parties` |
| `DISPUTES [after]` | The same, for the disputed hours of all wagons |
| `REPORTS wagon` | `status author request`, where the status is `paired`, `unpaired`, `times_differ`, `missing_link` or `impossible_journey` |
| `FLAGGED [after]` | The same, for all wagons' reports whose status isn't `paired` |
| `OFFERS wagon` | `author request`, for each offer and ruling, in order of start, author and reference |
| `PENDING [after]` | The same, for all wagons' offers and rulings that cover an hour in the caller's DISPUTES |
| `HOURS month [after]` | `wagon party agreed disputed`, as the hours stand now |
| `STATEMENT month [after]` | The same, as they stood when the month was closed |
| `ADJUSTMENTS [after]` | `number made-at month wagon party agreed disputed`, to be added to that month's statement |

The reply is `OK n` and then n lines. If it's `OK n more x`, ask again with x as `after`. A railway gets only the lines that name it, except from PENDING, and the lessor gets them all. Each caller's adjustments are numbered from 1 with no gaps, so the lessor's number for one may differ from the railway's. A disputed hour counts for each party to the dispute, and the line for `lessor` counts every disputed hour once.

A report's status goes by just the reports that the caller can see, and is the first of these that fits:
- `impossible_journey` if it's too far from its author's previous or next report.
- `missing_link` if its author has two paired receipts with no giving between them, or two paired givings with no receipt, even if no hour is in dispute. A pair whose times differ counts here too. Only its author and the lessor see this status.
- `times_differ` for both reports of a pair whose times are more than 2 hours apart.
- `paired` if the other side has reported the same handover, and otherwise `unpaired`.

A rejected request gets `ERR word`, and changes nothing. src/rejection.stet explains the words, apart from `bad_login` and `try_later`. After `ERR try_later` or no reply, a write may or may not have been saved, and it's safe to send again.

## Who holds an hour
Take each party's latest report, by the time of the handover, as of the hour's start. A railway holds the hour if its report says that it received the wagon, the giver's names the same parties and place with a time within 24 hours, the two confirm each other's trips, and none of the last four rows below applies. Otherwise the hour is disputed. Offers and rulings may then change that, as the next section says.

| Reason | Meaning |
|-|-|
| `unreported` | Nobody has reported a handover yet. |
| `unconfirmed` | Only one side has reported the latest handover, or a side has two different reports for that moment. |
| `times_differ` | The hour begins between the two sides' times. |
| `places_differ` | The two sides name different places. |
| `conflict` | A third party's latest report says that it gave the wagon over 2 hours after the handover, or received it any time from 2 hours before. |
| `missing_link` | A later report has someone else handing the wagon over, and the holder didn't report giving it away by then, allowing 2 hours for others' clocks. |
| `impossible_journey` | The holder next gave the wagon away at a place that it couldn't reach at 160 km/h in a straight line. |
| `returned` | The wagon is back with the lessor, but is still leased. The railway that returned it is a party only in a lease that started before its own time for the return. |

A party's two givings are of different trips if it reported a receipt between them, and so are two receipts with a giving between. Among its trips with the same parties and place, the other side's report confirms only the nearest, the earlier on a tie, and any within 2 hours of that report. A trip is as near as the nearest of its reports. So on a daily shuttle, yesterday's receipt doesn't confirm today's giving.

**Some trips still can't be told apart,** if they have the same parties and place. One side's report can then make an hour held for a trip that it never reported.
- Trips within 2 hours of the other side's report, since clocks may be that far apart.
- Trips within 24 hours whose author didn't report the wagon's way back between them. The second is taken for a repeat. That includes a wagon that came back at the very moment that it left, unless that was a renewal.
- Trips within 24 hours, of which one side reported only the first, and the other only the second. They're taken for one handover whose times differ.

To renew a lease, both sides can report the return and the new delivery for the same moment. If the railway's last report before that moment is a receipt, the return came first, and it holds the hours on both sides.

One wrong time can dispute whole stays, and not just the hours between the two sides' times. Say that sbb gets a wagon from db at 10:00 and passes it to fs at 12:00, but db dates its giving 15:00. All of db's stay and all of fs's are disputed until that's corrected. FLAGGED shows the two reports to compare, as `times_differ`.

A railway may report on a wagon that it never had, since a true report has to count while the giver is silent. So a false report makes its author a party to a dispute, and lets it read that dispute's lines. They tell it who last held the wagon, which other railways are involved, and for which leased hours. It can try other times and other wagons, and then withdraw the report, which leaves no sign unless a closed month was touched. While it's a party, it can also read those hours' offers and rulings in PENDING, and make an offer that outlasts the report.

## Who pays for an hour
Each hour is judged in three steps, from what's on file, however it arrived.
1. The reports make it held or disputed, as above.
2. If it's held, and an offer names another railway, it's disputed as `contested`, with its holder as a party. Every disputed hour gains as parties its offers' authors and the railways that they name. If every party has made an offer, and all the offers name one railway, it's `settled` on that railway.
3. If it's still disputed, and its rulings name one railway, it's `ruled` to that railway, party or not. If they name several, or if another railway holds it or has it settled, it's disputed as `contested`. Its parties are then the lessor, the railways that the rulings name, and its railway or parties from step 2. A ruling that agrees with step 2 changes nothing.

**The lessor may overrule a held or settled hour by sending both an offer and a ruling.** Its offer puts the hour in dispute at step 2, and its ruling decides it at step 3.

Held, settled and ruled hours all count as agreed. Within a lease, neighboring hours that read alike make one line. REPORTS and FLAGGED ignore offers and rulings.

## What's proved, and what isn't
These are proved of the stored data, after any run of requests to a new server. src/promises.stet states them.
- Each leased hour is in its wagon's timeline exactly once, as one railway's or as disputed, and no other hour is.
- A railway holds a leased hour if, and only if, the reports and places now on file give it that hour by the rules above, and no offer or ruling for it names another railway. That includes the rules for trips and renewals, so it holds an hour only on two reports that confirm each other.
- A railway pays for an hour only on its own report and another party's, on its own offer and another party's, or by the lessor's ruling.
- A railway never pays for an hour while a ruling for it names another. While an offer names another, it pays only by a ruling.
- Offers and rulings decide who pays as steps 2 and 3 say, except that a railway never settles with itself alone. **Who the reports make parties to a dispute is only tested, and so is whether its settlement waits for the right ones.**
- While an hour's rulings stay the same, nothing that one party sends passes the hour from one railway to another. One party can still put it in dispute, and then nobody pays for it.
- A closed month's statement plus its adjustments equals its hours now, agreed and disputed, for each wagon and party.

These are proved of every request. A filing is a report, an offer, an acceptance, a ruling or a withdrawal.
- A request runs in the name of the party that signed in, and counts toward that party's limit on requests at once. It changes no other party's filings.
- Only the lessor changes a lease or a place, or closes a month, and a filing never does.
- Unless the request is rejected, the place or lease is saved as it was sent, the lease is removed, or the month is closed.
- A filing that gets OK is kept as it was sent if its revision is the highest so far. A repeat or an older revision changes nothing.
- An ACCEPT files one offer, with the wagon, hours and railway of the revision that it picked. Nothing that others send later changes that offer. Like any filing, it replaces what its sender had under that reference, even a report.
- A filing that gets OK takes from its caller's allowance for the month just the new reference and the adjustments that it adds, and never overdraws it.
- A filing that got OK gets it again, and then changes nothing, whatever requests and changes to TOKENS came between, and whatever allowance is left. The exception is a report that's in the future because the server's clock has been set back.
- No request changes a closed month's statement, reopens the month, or changes or removes an adjustment.

The proofs trust the store's library to save a change whole, and to discard a rejected one. Nothing rechecks data that an earlier version saved. The proofs also take the code's word for which hours and moments a month has, and for whether one place can be reached from another in time. Those two are only tested.

Every change is also checked, as it runs, to leave the stored timelines with as many hours in total as the leases.

The rest is only tested. That includes:
- a dispute's reason and its parties, by comparison with a slow model, and that the stored ones are up to date whatever the order of arrival
- that a true journey, with clocks within 2 hours of each other, has no `unconfirmed` hour if both sides report it all, and that just its two sides dispute a last handover that only one has reported
- that a railway is a party to the dispute if another's report takes an hour from it
- when a request gets `ERR unknown_hours`, that ACCEPT takes just the offers in its caller's PENDING, what OFFERS and PENDING list, and that hours which read alike make one line
- a report's status, including that no name decides it, that a time that's over 2 hours out is flagged, and that a link left out of a journey is either disputed or flagged
- that FLAGGED has just the lines of REPORTS that aren't `paired`, on old data too, and that it doesn't read the reports of a wagon that gives its caller no line
- that only four of a party's requests run at once, so that one can't crowd out the others
- that each start records the names in TOKENS, that a report can't name any other, and that reports saved before those were recorded can still be sent again
- that an allowance is 1,000,000, outlasts a restart, and refuses only a request that it has no room for
- that valid requests are accepted, and that a change to one lease, place or report leaves the caller's others alone
- checking a token, reading requests, and that a reply shows what's stored
- that a railway gets all of its lines, and that erasing whatever it isn't a party to changes no reply to its queries. For PENDING, it's a party to the offers and rulings on its disputes. NOTES.md lists what it can still learn, and how long a reply takes isn't tested.
- that a request answered with OK survives a crash or a power failure, and that a server on a full disk starts, and answers queries and repeats

slow/largest.sh runs the built server with the most wagons, the most reports, offers and rulings on one wagon and the most references in a month that the quotas in NOTES.md allow. It also corrects a place that all of those wagons have visited, and times FLAGGED on a clean fleet with 1,560,000 reports. It takes about an hour.
