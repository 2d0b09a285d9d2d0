import ./names { Party }
import ./report { Report }
import ./samples { both, gave, received }

// Describes the first 100 hours of a wagon that the leasing firm delivered to db.
fn after_delivery(reports: List<Report>) -> List<Text> {
  describe(both("lessor", "db", 0h) + reports)
}

fn describe(reports: List<Report>, later_starts: [Hour] = []) -> List<Text> {
  build(History(reports), samples.atlas(), Period { start: 0, end: 100 }, later_starts)
    .map(span => {
      custody = match span.custody {
        :held(railway) => "{railway}"
        :disputed(reason, parties) => "{reason.name} {parties.map(party => Text(party)).join(",")}"
        :settled(_) | :ruled(_) => panic("reports alone only make an hour held or disputed")
      }

      "{span.period.start}-{span.period.end} {custody}"
    })
}

test "a lease is disputed until its wagon is delivered" {
  expect describe([]) == ["0-100 unreported lessor"]
  expect describe(both("lessor", "db", 5h)) == ["0-5 unreported lessor", "5-100 db"]
  expect describe([gave("lessor", "db", 0h)]) == ["0-100 unconfirmed db,lessor"]
}

test "an hour belongs to whoever had the wagon when it began" {
  expect after_delivery(both("db", "sbb", 10h)) == ["0-10 db", "10-100 sbb"]
  expect after_delivery(both("db", "sbb", 10h + 1s)) == ["0-11 db", "11-100 sbb"]
  expect after_delivery(both("db", "sbb", 100h)) == ["0-100 db"]
}

test "one side's report puts the hours after it in dispute" {
  lone = each(gave("db", "sbb", 10h), received("db", "sbb", 10h))
  expect after_delivery([lone]) == ["0-10 db", "10-100 unconfirmed db,sbb"]
}

test "a dispute ends at the next confirmed handover" {
  expect after_delivery([gave("db", "sbb", 10h)] + both("sbb", "fs", 30h))
    == ["0-10 db", "10-30 unconfirmed db,sbb", "30-100 fs"]
}

test "if the sides' times differ, only the hours between them are disputed" {
  (given, taken) = each((10h, 13h), (13h, 10h))
  expect after_delivery([gave("db", "sbb", given), received("db", "sbb", taken)])
    == ["0-10 db", "10-13 times_differ db,sbb", "13-100 sbb"]
  expect after_delivery([gave("db", "sbb", 9h + 5m), received("db", "sbb", 9h + 50m)])
    == ["0-10 db", "10-100 sbb"]
}

test "sides that name different places haven't agreed" {
  expect after_delivery([gave("db", "sbb", 10h), received("db", "sbb", 10h, "chiasso")])
    == ["0-10 db", "10-100 places_differ db,sbb"]
}

test "two railways can't both have received the wagon" {
  expect after_delivery([received("db", "fs", 10h)] + both("db", "sbb", 10h))
    == ["0-10 db", "10-100 conflict db,fs,sbb"]
}

test "a report that's repeated under another reference changes nothing" {
  repeats = [gave("db", "sbb", 10h), received("db", "sbb", 15h)]
  expect after_delivery(both("db", "sbb", 10h) + repeats) == ["0-10 db", "10-100 sbb"]
}

test "a wagon can pass straight through a railway, even if the clocks disagree" {
  first = [gave("db", "sbb", each(9h + 10m, 9h + 50m)), received("db", "sbb", 9h + 10m)]
  expect after_delivery(both("sbb", "fs", 9h + 10m) + first) == ["0-10 db", "10-100 fs"]
}

test "a wagon can shuttle between two railways" {
  expect after_delivery(both("db", "sbb", 10h) + both("sbb", "db", 11h) + both("db", "sbb", 12h))
    == ["0-10 db", "10-11 sbb", "11-12 db", "12-100 sbb"]
}

test "the leasing firm isn't a railway, so it never holds hours" {
  expect after_delivery(both("db", "lessor", 90h)) == ["0-90 db", "90-100 returned db,lessor"]
}

test "the railway's own time for a return decides whether it's a party to the next lease" {
  delivery = both("lessor", "db", 0h)
  expect describe(delivery + [gave("db", "lessor", 50h), received("db", "lessor", 53h)], [50])
    == ["0-50 db", "50-53 times_differ db,lessor", "53-100 returned lessor"]

  late = [gave("db", "lessor", 50h + 1us), received("db", "lessor", 47h)]
  expect describe(delivery + late, [50, 70]) == [
    "0-47 db",
    "47-51 times_differ db,lessor",
    "51-70 returned db,lessor",
    "70-100 returned lessor",
  ]
}

test "a missing link puts the hours between its neighbors in dispute" {
  expect after_delivery(both("db", "sbb", 10h) + both("fs", "sncf", 30h))
    == ["0-10 db", "10-30 missing_link fs,sbb", "30-100 sncf"]
  expect after_delivery(both("db", "sbb", 10h) + [gave("fs", "sncf", 30h)])
    == ["0-10 db", "10-30 missing_link fs,sbb", "30-100 unconfirmed fs,sbb,sncf"]
}

test "it takes both sides to fill in a missing link" {
  gap = both("db", "sbb", 10h) + both("fs", "sncf", 30h)
  expect after_delivery(gap + [received("sbb", "fs", 25h)])
    == ["0-10 db", "10-25 missing_link fs,sbb", "25-30 unconfirmed fs,sbb", "30-100 sncf"]
  expect after_delivery(gap + both("sbb", "fs", 25h))
    == ["0-10 db", "10-25 sbb", "25-30 fs", "30-100 sncf"]
}

test "a link is missing if a railway gets back a wagon that it never gave away" {
  expect after_delivery(both("sbb", "db", 30h) + both("db", "fs", 31h))
    == ["0-30 missing_link db,sbb", "30-31 db", "31-100 fs"]
}

test "a slow clock further down the line isn't a missing link" {
  onward = [received("db", "sbb", 9h + 10m)] + both("sbb", "fs", 9h + 20m)
  expect after_delivery([gave("db", "sbb", 9h + 50m)] + onward) == ["0-10 db", "10-100 fs"]
}

test "the hours of an impossible journey are disputed" {
  north = both("db", "sbb", 10h, "hamburg")
  expect after_delivery(north + both("sbb", "fs", 15h, "chiasso"))
    == ["0-10 db", "10-15 impossible_journey db,fs,sbb", "15-100 fs"]
  expect after_delivery(north + both("sbb", "fs", 16h, "chiasso"))
    == ["0-10 db", "10-16 sbb", "16-100 fs"]
}

test "a railway that gives a wagon to two others at one moment has confirmed neither" {
  (confirming, silent) = each((Party("sbb"), Party("fs")), (Party("fs"), Party("sbb")))
  reports = both("db", confirming, 10h) + [gave("db", silent, 10h)]
  expect after_delivery(reports) == ["0-10 db", "10-100 unconfirmed db,fs,sbb"]
  expect after_delivery(reports.reversed()) == after_delivery(reports)
}

test "of two departures at one moment, either can make the journey impossible" {
  (near, far) = each((Party("sbb"), Party("fs")), (Party("fs"), Party("sbb")))
  timeline = after_delivery([gave("db", near, 2h), gave("db", far, 2h, "hamburg")])
  expect timeline[0]
    == "0-2 impossible_journey db,{if far == "fs" { "fs,lessor" } else { "lessor,sbb" }}"
}

test "when reports tie, everyone that they involve is a party to the dispute" {
  expect describe([received("fs", "db", 0h), received("lessor", "db", 0h)])
    == ["0-100 unconfirmed db,fs,lessor"]
  expect after_delivery([gave("fs", "sncf", 30h), gave("sbb", "sncf", 30h)])[0]
    == "0-30 missing_link db,fs,sbb"
  expect after_delivery([gave("db", "fs", 2h, "hamburg"), gave("db", "sbb", 2h, "hamburg")])[0]
    == "0-2 impossible_journey db,fs,lessor,sbb"

  // Both of these handovers are confirmed, so a third party counts only if it contradicts them.
  circle = both("fs", "db", 0h) + both("db", "fs", 0h)
  expect describe(circle + [gave("sbb", "db", 0h)]) == ["0-100 unconfirmed db,fs"]
  expect describe(circle + [received("db", "sbb", 0h)]) == ["0-100 unconfirmed db,fs,sbb"]
}

test "when reports tie, the reason doesn't depend on their authors' names" {
  (first, second) = each((Party("sbb"), Party("db")), (Party("db"), Party("sbb")))
  onward = [gave(second, "sncf", 0h), received(second, "sncf", 30m)]
  expect describe(both(first, second, 0h) + onward)
    == ["0-1 times_differ {second},sncf", "1-100 sncf"]
}

// db gives the wagon to sbb at 10h and at `second`, and says that it had it back at 11h.
fn last_of_two_trips(second: Duration, receipt: Duration) -> Text {
  db: List<Report> = [gave("db", "sbb", 10h), received("sbb", "db", 11h), gave("db", "sbb", second)]
  after_delivery(db + [received("db", "sbb", receipt)]).last() else panic("it has 100 hours")
}

test "a report confirms the nearest trip, the earlier on a tie, and any within 2 hours of it" {
  expect last_of_two_trips(20h, 15h + 1us) == "20-100 sbb"
  expect last_of_two_trips(20h, 15h) == "11-100 unconfirmed db,sbb"
  expect last_of_two_trips(12h, 10h) == "12-100 sbb"
  expect last_of_two_trips(12h, 10h - 1us) == "11-100 unconfirmed db,sbb"
}

test "a trip is as near as the nearest of its repeats" {
  db: List<Report> = [gave("db", "sbb", 10h), received("sbb", "db", 11h), gave("db", "sbb", 16h)]
  reports = db + [received("db", "sbb", 15h), gave("db", "sbb", 30h)]
  expect after_delivery(reports).last() == "16-100 sbb"
}

test "a stay ends with a renewal's return, wherever the wagon is given away after that" {
  renewal = both("db", "lessor", 2h) + both("lessor", "db", 2h)
  expect after_delivery(renewal + both("db", "sbb", 2h, "hamburg")) == ["0-2 db", "2-100 sbb"]
}

test "a giver's repeat doesn't draw it into the next dispute, unless it's a contradiction" {
  quick = both("db", "sbb", 10h) + [gave("sbb", "fs", 10h + 20m), gave("db", "sbb", 10h + 25m)]
  expect after_delivery(quick) == ["0-10 db", "10-11 sbb", "11-100 unconfirmed fs,sbb"]

  late = both("db", "sbb", 10h) + both("sbb", "fs", 14h) + [gave("db", "sbb", 17h)]
  expect after_delivery(late)[2..] == ["14-17 missing_link db,fs", "17-100 unconfirmed db,fs,sbb"]
}

test "a third party's report from before a confirmed repeat is left out of the next dispute" {
  repeated = [gave("db", "sbb", 10h), gave("fs", "db", 13h)] + both("db", "sbb", 16h)
  expect after_delivery(repeated + [gave("sbb", "sncf", 30h)]).last_items(2)
    == ["16-30 sbb", "30-100 unconfirmed sbb,sncf"]
}

test "a receipt that was lost on a quick shuttle doesn't draw its giver into the next dispute" {
  shuttle = [gave("db", "sbb", 10h)] + both("sbb", "db", 10h + 30m) + both("db", "sbb", 11h)
  expect after_delivery(shuttle + [gave("sbb", "fs", 50h)])[2..]
    == ["11-50 sbb", "50-100 unconfirmed fs,sbb"]
}

test "a trip isn't taken for a repeat of the last one when a dispute is explained" {
  db = [received("fs", "db", 1h), gave("db", "fs", 2h + 50m), received("fs", "db", 2h + 55m)]
  fs = [gave("fs", "db", 1h), received("db", "fs", 2h + 58m), gave("fs", "db", 3h + 3m)]
  expect describe(db[..] + fs)
    == ["0-1 unreported lessor", "1-3 db", "3-4 times_differ db,fs", "4-100 db"]
}
