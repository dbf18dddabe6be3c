// Finds the first version of a wording that fits the space.
import unicode
import ./catalog { Version, Wording, has_terms }
import ./refusal { Refusal }
import ./render { Context, Rendered, has_problem, is_finished, render }

// The version that fits, and whether one before it was passed over for lack of a term.
pub data Fitted { index: Size, rendered: Rendered, has_passed_over_version: Bool }

// Every version is filled in, so that a caller hears of a bad value whatever space it has.
// Capitals can be longer, as SS is for ß, so a version is measured as it would be sent.
pub fn fit(wording: Wording, context: Context, max_length: Size, is_capitals: Bool) -> Fitted
    fails Refusal {
  claim if succeeds {
    result.index < wording.versions.size
      and result.rendered == draft(wording.versions[result.index], context, is_capitals)
      and unicode.grapheme_count(result.rendered.text) <= max_length
  }

  claim if succeeds {
    result.has_passed_over_version
      == any version in wording.versions[..result.index] { not has_terms(version, context.sources) }
  }

  // A message is only shortened, or refused as too long, if nothing before that would do.
  claim if succeeds {
    every index in 0..result.index {
      not would_do(draft(wording.versions[index], context, is_capitals), max_length)
    }
  }

  claim if fails :too_long(_) {
    every version in wording.versions {
      not would_do(draft(version, context, is_capitals), max_length)
    }
  }

  // The space that a refusal names would do, and no less would.
  claim if fails :too_long(space) {
    (any version in wording.versions { would_do(draft(version, context, is_capitals), space) })
      and every version in wording.versions {
        not would_do(draft(version, context, is_capitals), space - 1)
      }
  }

  // The only other refusal is for a value that a usable version needs, and that's never overlooked.
  claim if fails refusal { refusal is :too_long(_) | :bad_value(_) }
  claim if fails :bad_value(problem) {
    any version in wording.versions {
      has_terms(version, context.sources) and has_problem(version.template, context, problem)
    }
  }

  claim if succeeds or fails :too_long(_) {
    every version in wording.versions {
      if has_terms(version, context.sources) { is_finished(version.template, context) }
    }
  }

  drafts = wording.versions.map(version => draft(version, context, is_capitals))
  for index, each in drafts {
    if each is some(rendered) and length(rendered.text) <= max_length {
      return Fitted { index, rendered, has_passed_over_version: drafts[..index].has(none) }
    }
  }

  fail :too_long(shortest(drafts))
}

spec fn would_do(filled: Rendered?, max_length: Int) -> Bool {
  filled is some(rendered) and unicode.grapheme_count(rendered.text) <= max_length
}

// Returns none if the brand lacks one of the version's terms.
fn draft(version: Version, context: Context, is_capitals: Bool) -> Rendered? fails Refusal {
  claim if succeeds { (result is not none) == version.is_usable(context.sources) }

  claim if succeeds and result is some(rendered) {
    written = render(version.template, context)
    rendered.has_shared_term == written.has_shared_term
      and rendered.text
        == if is_capitals { context.language.capitals(written.text) } else { written.text }
  }

  if not version.is_usable(context.sources) { return none }
  var rendered = render(version.template, context) catch problem { fail :bad_value(problem) }
  if is_capitals { rendered.text = context.language.capitals(rendered.text) }
  rendered
}

// An accented letter or an emoji counts once, however many code points it has.
fn length(text: Str) -> Int { unicode.grapheme_count(text) }

fn shortest(drafts: [Rendered?]) -> Int {
  drafts.filter_map(each => length((try each).text)).min()
    else panic("the full version has its terms")
}
