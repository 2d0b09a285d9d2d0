// Requests that many tests begin with. Each line is the caller's name and then its request, so that
// both a Desk and a running server can be sent them.

// Leases the wagon for January 2026. The lessor reports delivering it to db as that begins.
pub fn january_lease(wagon: Str) -> List<Text> {
  [
    "lessor PLACE basel 47.55 7.59",
    "lessor LEASE {wagon} 2026-01-01T00:00:00Z 2026-02-01T00:00:00Z",
    "lessor GAVE lessor-db 1 {wagon} db basel 2026-01-01T00:00:00Z",
  ]
}

// The same, and db confirms the delivery.
pub fn january_delivery(wagon: Str) -> List<Text> {
  january_lease(wagon) + ["db RECEIVED lessor-db 1 {wagon} lessor basel 2026-01-01T00:00:00Z"]
}

// On 5 January, db reports giving the wagon to sbb at 10:00, and sbb reports receiving it at 13:00.
pub fn three_hour_dispute(wagon: Str, year: Int = 2026) -> List<Text> {
  [
    "db GAVE r1 1 {wagon} sbb basel {year}-01-05T10:00:00Z",
    "sbb RECEIVED r1 1 {wagon} db basel {year}-01-05T13:00:00Z",
  ]
}
