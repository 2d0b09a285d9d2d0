// Why a request was rejected. The caller gets "ERR" and the case's name, and nothing has changed.
pub type Rejection =
  | bad_request    // There's no such command, or it has the wrong number of words.
  | bad_name       // A name is too long, or has a character that names can't have.
  | bad_number     // A number is malformed or out of range.
  | bad_time       // A time is malformed or before 1970, or a period isn't one or more whole hours.
  | lessor_only    // Only the leasing firm may do that.
  | unknown_wagon  // The wagon has never been leased.
  | unknown_lease  // None of the wagon's leases starts at that hour.
  | unknown_party  // That name has never been in TOKENS.
  | unknown_place  // The place hasn't been registered.
  | unknown_offer  // The caller's PENDING has no such offer from another party, at that revision.
  | unknown_hours  // An hour is in neither the caller's timeline nor the proposal being replaced.
  | not_railway    // The leasing firm can't be the one who pays.
  | same_party     // The caller can't hand a wagon to itself.
  | future         // The handover hasn't happened yet, or the month isn't over.
  | not_closed     // The month has no statement yet.
  | revision_used  // That revision is on file already, and says something else.
  | overlap        // The wagon is already leased for some of those hours.
  | quota          // It's over the month's allowance, or a limit on wagons or their filings.
