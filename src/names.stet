// The names that requests use. Each kind is its own type, so that two can't be swapped.

// A railway, or the leasing firm.
pub type Party = distinct Text where is_name(Str(it))

// A station or a border crossing at which wagons change hands.
pub type Place = distinct Text where is_name(Str(it))

pub type Wagon = distinct Text where is_name(Str(it))

// A party's own name for one of its filings, which may be a report, an offer or a ruling.
pub type Reference = distinct Text where is_name(Str(it))

// The leasing firm signs in under this name. Every other party is a railway.
pub const lessor: Party = "lessor"

fn is_name(text: Str) -> Bool {
  1 <= text.size <= 40
    and text.bytes.all(c => c is 'a'..='z' | 'A'..='Z' | '0'..='9' | '-' | '_' | '.')
}

expect is_name("31-80-4556.123_x")
expect not is_name("") and not is_name("a b") and not is_name("a".repeat(41))
