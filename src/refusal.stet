// Why a message, or a whole request, gets no wording.
import ./render { BadValue }

// This refuses one message. On a screen it's that message's entry, and the rest are still answered.
pub type Refusal =
  | no_wording
  | missing_term
  | not_in_language
  | bad_value(BadValue)
  | too_long(shortest: Int)

// This refuses a whole request, so no entry can have it.
pub type RequestRefusal = bad_request(detail: Text) | unknown_brand | reply_too_large
