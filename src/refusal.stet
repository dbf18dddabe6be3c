// Why a message can't be given.
import ./render { BadValue }

pub type Refusal =
  | unknown_brand
  | no_wording
  | missing_term
  | not_in_language
  | bad_value(BadValue)
  | too_long(shortest: Int)
