// Why a request was rejected. The caller gets "ERR" and the case's name, and nothing has changed.
pub type Rejection =
  | bad_request  // There's no such command, or it has the wrong number of words.
  | bad_name     // A name is too long, or has a character that names can't have.
  | bad_number   // A number is malformed or out of range.
  | lessor_only  // Only the leasing firm may do that.
