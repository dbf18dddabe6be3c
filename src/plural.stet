// Which plural form a language uses for a number, by the cardinal rules of Unicode's CLDR 42.
import ./cldr
import ./language { Tag }
import ./numbers { Number }

pub type Form = zero | one | two | few | many | other

// Each rule is named for one of the languages that follow it.
pub table Rule | languages: Str {
  japanese     | "bo dz id ig ja jv km ko lo ms my su th to vi wo yo yue zh"
  english      | "ast de en et fi fy gl nl sv sw ur yi"
  turkish      | "af az bg ckb el eo eu fo gsw ha hu ka kk ku ky lb ml mn mr nb ne nn no or ps rm sd so sq ta te tk tr ug uz xh"
  hindi        | "am as bn fa gu hi kn zu"
  punjabi      | "ak ln mg pa ti"
  armenian     | "ff hy kab"
  danish       | "da"
  icelandic    | "is"
  macedonian   | "mk"
  filipino     | "ceb fil tl"
  french       | "fr pt"
  italian      | "ca it pt-PT"
  spanish      | "es"
  romanian     | "ro"
  polish       | "pl"
  czech        | "cs sk"
  russian      | "ru uk"
  belarusian   | "be"
  croatian     | "bs hr sr"
  slovenian    | "sl"
  lithuanian   | "lt"
  latvian      | "lv"
  hebrew       | "he"
  arabic       | "ar"
  maltese      | "mt"
  irish        | "ga"
  welsh        | "cy"
}

// Returns none for a language whose rule isn't known. No other language's rule is a safe guess.
pub fn Rule.of(language: Tag) -> Rule? {
  for name in language.lineage().map(tag => tag.text) + [language.base()] {
    for rule in Rule.all {
      if rule.languages.words().has(name) { return rule }
    }
  }

  none
}

// The forms that a translator has to write.
pub table Rule.forms(self) -> List<Form> {
  :japanese                       => [:other]
  :english or :turkish or :hindi or :punjabi or :armenian => [:one, :other]
  :danish or :icelandic or :macedonian or :filipino => [:one, :other]
  :french or :italian or :spanish => [:one, :many, :other]
  :romanian or :croatian          => [:one, :few, :other]
  :polish or :czech or :russian or :belarusian or :lithuanian => [:one, :few, :many, :other]
  :slovenian                      => [:one, :two, :few, :other]
  :latvian                        => [:zero, :one, :other]
  :hebrew                         => [:one, :two, :other]
  :maltese or :irish              => [:one, :two, :few, :many, :other]
  :arabic or :welsh               => [:zero, :one, :two, :few, :many, :other]
}

// A number's sign makes no difference. Some languages treat 1.0 as 1, and some don't.
pub fn Rule.form(self, number: Number) -> Form {
  // No count asks for a form that the translator wasn't made to write.
  claim @forms().has(result)

  claim result == cldr.form(self, number)

  Number { whole, fraction, places, .. } = number
  has_point = places > 0
  is_integer = fraction == 0
  is_one = whole == 1 and is_integer
  match self {
    :japanese => :other
    :english => one_if(whole == 1 and not has_point)
    :turkish => one_if(is_one)
    :hindi => one_if(whole == 0 or is_one)
    :punjabi => one_if(whole <= 1 and is_integer)
    :armenian => one_if(whole <= 1)
    :danish => one_if(is_one or (whole <= 1 and not is_integer))
    :icelandic =>
      one_if(ends_in_one(if is_integer { whole } else { without_final_zeros(fraction) }))
    :macedonian => one_if(ends_in_one(last_part(number)))
    :filipino => one_if(last_part(number) % 10 is not 4 | 6 | 9)
    :french => if is_millions(number) { :many } else { one_if(whole <= 1) }
    :italian => if is_millions(number) { :many } else { one_if(whole == 1 and not has_point) }
    :spanish => if is_millions(number) { :many } else { one_if(is_one) }
    :romanian => if has_point { :few } else { romanian_form(whole) }
    :polish => if has_point { :other } else { polish_form(whole) }
    :czech => if has_point { :many } else { czech_form(whole) }
    :russian => if has_point { :other } else { slavic_form(whole, :many) }
    :belarusian => if is_integer { slavic_form(whole, :many) } else { :other }
    :croatian => slavic_form(last_part(number), :other)
    :slovenian => if has_point { :few } else { slovenian_form(whole % 100) }
    :lithuanian => if is_integer { lithuanian_form(whole) } else { :many }
    :latvian => latvian_form(number)
    :hebrew => if whole == 2 and not has_point {
      :two
    } else {
      one_if(whole == if has_point { 0 } else { 1 })
    }
    :arabic => if is_integer { arabic_form(whole, whole % 100) } else { :other }
    :maltese => if is_integer { maltese_form(whole, whole % 100) } else { :other }
    :irish => if is_integer { irish_form(whole) } else { :other }
    :welsh => if is_integer { welsh_form(whole) } else { :other }
  }
}

fn one_if(is_singular: Bool) -> Form {
  if is_singular { :one } else { :other }
}

// The digits that are read out last.
fn last_part(number: Number) -> Int {
  if number.places > 0 { number.fraction } else { number.whole }
}

fn without_final_zeros(digits: Int) -> Int {
  claim result == cldr.without_trailing_zeros(digits)

  var rest = digits
  while rest > 0 and rest % 10 == 0 { rest /= 10 }
  rest
}

fn ends_in_one(count: Int) -> Bool { count % 10 == 1 and count % 100 != 11 }

fn ends_in_teen(count: Int) -> Bool { 11 <= count % 100 <= 19 }

// As in "1 000 000 de fichiers".
fn is_millions(number: Number) -> Bool {
  number.places == 0 and number.whole > 0 and number.whole % 1_000_000 == 0
}

fn slavic_form(count: Int, otherwise: Form) -> Form {
  if ends_in_one(count) { return :one }
  if 2 <= count % 10 <= 4 and not ends_in_teen(count) { :few } else { otherwise }
}

// Unlike in Russian, 21 isn't singular.
fn polish_form(count: Int) -> Form {
  if count > 1 and ends_in_one(count) { :many } else { slavic_form(count, :many) }
}

fn romanian_form(count: Int) -> Form {
  if count == 1 { :one } else if count == 0 or 1 <= count % 100 <= 19 { :few } else { :other }
}

fn lithuanian_form(count: Int) -> Form {
  if count % 10 == 0 or ends_in_teen(count) {
    :other
  } else if count % 10 == 1 {
    :one
  } else {
    :few
  }
}

fn latvian_form(number: Number) -> Form {
  Number { whole, fraction, places, .. } = number
  if fraction == 0 {
    return if whole % 10 == 0 or ends_in_teen(whole) { :zero } else { one_if(whole % 10 == 1) }
  }

  if places == 2 and ends_in_teen(fraction) { :zero } else { one_if(fraction % 10 == 1) }
}

table czech_form(count: Int) -> Form {
  1     => :one
  2..=4 => :few
  else  => :other
}

table slovenian_form(last_two_digits: Int) -> Form {
  1     => :one
  2     => :two
  3..=4 => :few
  else  => :other
}

table arabic_form(count: Int, last_two_digits: Int) -> Form {
  0 | _       => :zero
  1 | _       => :one
  2 | _       => :two
  _ | 3..=10  => :few
  _ | 11..=99 => :many
  _ | _       => :other
}

table maltese_form(count: Int, last_two_digits: Int) -> Form {
  0 | _       => :few
  1 | _       => :one
  2 | _       => :two
  _ | 3..=10  => :few
  _ | 11..=19 => :many
  _ | _       => :other
}

table irish_form(count: Int) -> Form {
  1      => :one
  2      => :two
  3..=6  => :few
  7..=10 => :many
  else   => :other
}

table welsh_form(count: Int) -> Form {
  0    => :zero
  1    => :one
  2    => :two
  3    => :few
  6    => :many
  else => :other
}
