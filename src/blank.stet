// Wording is blank if a reader would see nothing of it. No version and no form of a term may be.
import unicode
import ./template { Template }

// std's `is_blank` won't do here, since it takes a direction mark, a soft hyphen or a control
// character for something to see.
pub fn looks_blank(text: Str) -> Bool {
  text.chars.all(
    c => c.is_space() or unicode.category(c) is :control or unicode.is_default_ignorable(c)
  )
}

// Whether some mix of its arms leaves a reader nothing to see.
pub fn can_be_blank(template: Template) -> Bool {
  template.all(part => match part {
    :words(words) => looks_blank(words)
    :insert(_) | :number(_) => false
    :select(select) => has_blank_arm(select.arms) or can_be_blank(select.other)
    :plural(choice) => has_blank_arm(choice.exact) or has_blank_arm(choice.forms)
  })
}

fn has_blank_arm<K: Key>(arms: Map<K, Template>) -> Bool { arms.any((_, arm) => can_be_blank(arm)) }
