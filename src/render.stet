// Fills in a template. Values and terms are only ever copied into the text, and never parsed as
// wording.
import ./catalog { Source, find_term, number_style }
import ./language { Tag }
import ./numbers { Number, NumberStyle }
import ./plural { Form, Rule }
import ./template { Part, Plural, Subject, Template }

pub type Values = Map<Text, Text>

pub type BadValue = missing(name: Text) | not_a_number(name: Text)

// `language` is the one that the template is written in. The reader's isn't known here. `sources`
// have to have every term that the template asks for.
pub data Context { language: Tag, sources: [Source], values: read Values }

pub data Rendered { text: Text = "", has_shared_term: Bool = false }

pub fn render(template: Template, context: Context) -> Rendered fails BadValue {
  claim before plural_arm(_, language, _) { language == context.language }

  // The text is every part of the wording, whole and in order, and nothing else.
  claim if succeeds { result.text.bytes == whole_text(template, context) }

  // A shared term is reported if any was inserted or agreed with, wherever it stands.
  claim if succeeds {
    result.has_shared_term == uses_shared_term(template, context)
  }

  // No placeholder is skipped, and a value is only blamed if it's needed and at fault.
  claim if succeeds { is_finished(template, context) }
  claim if fails problem { has_problem(template, context, problem) }

  var rendered = Rendered {}
  rendered.add(template, context)
  rendered
}

fn Rendered.add(edit self, template: Template, context: Context) fails BadValue {
  claim before plural_arm(_, language, _) { language == context.language }

  claim if succeeds {
    @text.bytes == (old @text).bytes + whole_text(template, context)
  }

  claim if succeeds {
    @has_shared_term == (old @has_shared_term or uses_shared_term(template, context))
  }

  claim if succeeds { is_finished(template, context) }
  claim if fails problem { has_problem(template, context, problem) }

  for at, part in template {
    invariant @text.bytes == (old @text).bytes + whole_text(template[..at], context)
    invariant @has_shared_term
      == (old @has_shared_term or uses_shared_term(template[..at], context))
    invariant is_finished(template[..at], context)

    proof one_more_part(template, at, context)  // This keeps the proof's search short.
    match part {
      :words(words) => @text.add(words)
      :insert(subject) => @text.add(@look_up(subject, context))
      :number(name) => @text.add(context.style().format(context.number(name)))
      :select(select) =>
        @add(select.arms.get(@look_up(select.subject, context)) else select.other, context)
      :plural(choice) =>
        @add(plural_arm(choice, context.language, context.number(choice.name)), context)
    }
  }
}

fn Rendered.look_up(edit self, subject: Subject, context: Context) -> Str fails BadValue {
  from context

  match subject {
    :value(name) => context.value(name)
    :term(wanted) => {
      found = find_term(context.sources, wanted) else panic("a wording is only used with its terms")
      if found.is_shared { @has_shared_term = true }
      found.text
    }
  }
}

fn plural_arm(choice: Plural, language: Tag, count: Number) -> read Template {
  from choice

  // Unless the count has an arm of its own, it's the arm that this language's rule names.
  claim if count.to_int() is some(integer) and choice.exact.has(integer) {
    identical(result, choice.exact[integer])
  } else {
    Rule.of(language) is some(rule) and identical(result, choice.forms[rule.form(count)])
  }

  if count.to_int() is some(integer) and choice.exact.get(integer) is some(arm) { return arm }
  rule = Rule.of(language) else panic("a plural only parses in a language that has a rule")
  choice.forms.get(rule.form(count)) else panic("a plural has every form of its language")
}

fn Context.style(self) -> read NumberStyle {
  number_style(@sources) else panic("a brand only loads if each of its languages has a style")
}

fn Context.value(self, name: Str) -> Str fails BadValue {
  from self

  @values.get(name) else fail :missing(name)
}

fn Context.number(self, name: Str) -> Number fails BadValue {
  Number.parse(@value(name)) else fail :not_a_number(name)
}

// The rest of this file says what a template means, for the claims. The code above doesn't use it.

pub spec fn whole_text(template: [Part], context: Context) -> [u8] {
  opaque
  parts_used(template, context).flat_map(part => (own_text(part, context) else "").bytes)
}

pub spec fn uses_shared_term(template: [Part], context: Context) -> Bool {
  opaque
  parts_used(template, context).any(part => is_shared_term(part, context))
}

pub spec fn is_finished(template: [Part], context: Context) -> Bool {
  opaque
  parts_used(template, context).all(part => own_text(part, context) is not none)
}

pub spec fn has_problem(template: [Part], context: Context, problem: BadValue) -> Bool {
  opaque
  parts_used(template, context).any(part => is_at_fault(part, context, problem))
}

// The parts in the order that they're read, with each choice followed by those of the arm it takes.
spec fn parts_used(template: [Part], context: Context) -> [Part] {
  template.flat_map(part => {
    in_arm = match part {
      :select(select) => match text_of(select.subject, context) {
        some(label) if select.arms.get(label) is some(arm) => parts_used(arm, context)
        else => parts_used(select.other, context)
      }
      :plural(choice) => match (
        exact_count(choice.name, context),
        plural_form(choice.name, context),
      ) {
        (some(count), _) if choice.exact.get(count) is some(arm) => parts_used(arm, context)
        (_, some(form)) if choice.forms.get(form) is some(arm) => parts_used(arm, context)
        else => []
      }
      else => []
    }

    [part] + in_arm
  })
}

// What a part adds, apart from its arms. It's none if the part can't be filled in.
fn own_text(part: Part, context: Context) -> Text? {
  match part {
    :words(words) => words
    :insert(subject) => text_of(subject, context)
    :number(name) => (try number_style(context.sources)).format(try count_of(name, context))
    :select(select) => if text_of(select.subject, context) is none { none } else { "" }
    :plural(choice) => if count_of(choice.name, context) is none { none } else { "" }
  }
}

spec fn is_shared_term(part: Part, context: Context) -> Bool {
  subject_of(part) is some(:term(wanted))
    and find_term(context.sources, wanted) is some(found)
    and found.is_shared
}

spec fn is_at_fault(part: Part, context: Context, problem: BadValue) -> Bool {
  match problem {
    :missing(name) => subject_of(part) == :value(name) and not context.values.has(name)
    :not_a_number(name) => part is :number(_) | :plural(_)
      and subject_of(part) == :value(name)
      and context.values.has(name)
      and count_of(name, context) is none
  }
}

spec fn subject_of(part: Part) -> Subject? {
  match part {
    :words(_) => none
    :insert(subject) => subject
    :number(name) => :value(name)
    :select(select) => select.subject
    :plural(choice) => :value(choice.name)
  }
}

fn text_of(subject: Subject, context: Context) -> Text? {
  match subject {
    :value(name) => context.values.get(name)
    :term(wanted) => (try find_term(context.sources, wanted)).text
  }
}

fn count_of(name: Str, context: Context) -> Number? { Number.parse(try context.values.get(name)) }

fn exact_count(name: Str, context: Context) -> Int? { (try count_of(name, context)).to_int() }

fn plural_form(name: Str, context: Context) -> Form? {
  (try Rule.of(context.language)).form(try count_of(name, context))
}

proof fn one_more_part(template: [Part], at: Int, context: Context) {
  require 0 <= at < template.size

  spec done = template[..at]
  spec next = template[..at + 1]
  spec part = template[at]
  spec arm = arm_taken(part, context)
  claim whole_text(next, context)
    == whole_text(done, context)
      + (own_text(part, context) else "").bytes
      + whole_text(arm, context)
  claim uses_shared_term(next, context)
    == (uses_shared_term(done, context)
      or is_shared_term(part, context)
      or uses_shared_term(arm, context))
  claim is_finished(next, context)
    == (is_finished(done, context)
      and own_text(part, context) is not none
      and is_finished(arm, context))

  prove parts_used([part], context) == [part] + parts_used(arm, context)
  prove parts_used(next, context) == parts_used(done, context) + [part] + parts_used(arm, context)
}

spec fn arm_taken(part: Part, context: Context) -> [Part] {
  if part is :select(select) {
    label = text_of(select.subject, context) else return select.other
    return select.arms.get(label) else select.other
  }

  :plural(choice) = part else return []
  if exact_count(choice.name, context) is some(count) and choice.exact.get(count) is some(arm) {
    return arm
  }

  form = plural_form(choice.name, context) else return []
  choice.forms.get(form) else []
}
