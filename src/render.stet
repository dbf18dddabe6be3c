// Fills in a template. Values and terms are only ever copied into the text, and never parsed as
// wording.
import ./catalog { Source, find_term, number_style }
import ./language { Tag }
import ./numbers { Number, NumberStyle }
import ./plural { Rule }
import ./template { Plural, Subject, Template }

pub type Values = Map<Text, Text>

pub type BadValue = missing(name: Text) | not_a_number(name: Text)

// `language` is the one that the template is written in. The reader's isn't known here. `sources`
// have to have every term that the template asks for.
pub data Context { language: Tag, sources: [Source], values: read Values }

pub data Rendered { text: Text = "", has_shared_term: Bool = false }

pub fn render(template: Template, context: Context) -> Rendered fails BadValue {
  claim before plural_arm(_, language, _) { language == context.language }

  var rendered = Rendered {}
  rendered.add(template, context)
  rendered
}

fn Rendered.add(edit self, template: Template, context: Context) fails BadValue {
  claim before plural_arm(_, language, _) { language == context.language }

  for part in template {
    match part {
      :words(words) => @text.add(words)
      :insert(subject) => @text.add(@look_up(subject, context))
      :number(name) => @text.add(context.style().format(context.number(name)))
      :select(select) =>
        @add(select.arms.get(@look_up(select.subject, context)) else select.other, context)
      :plural(choice) =>
        @add(plural_arm(choice, context.language, context.number(choice.name)), context)
    }
  }
}

fn Rendered.look_up(edit self, subject: Subject, context: Context) -> Str fails BadValue {
  from context

  match subject {
    :value(name) => context.value(name)
    :term(wanted) => {
      found = find_term(context.sources, wanted) else panic("a wording is only used with its terms")
      if found.is_shared { @has_shared_term = true }
      found.text
    }
  }
}

fn plural_arm(choice: Plural, language: Tag, count: Number) -> read Template {
  from choice

  // Unless the count has an arm of its own, it's the arm that this language's rule names.
  claim if count.to_int() is some(integer) and choice.exact.has(integer) {
    identical(result, choice.exact[integer])
  } else {
    Rule.of(language) is some(rule) and identical(result, choice.forms[rule.form(count)])
  }

  if count.to_int() is some(integer) and choice.exact.get(integer) is some(arm) { return arm }
  rule = Rule.of(language) else panic("a plural only parses in a language that has a rule")
  choice.forms.get(rule.form(count)) else panic("a plural has every form of its language")
}

fn Context.style(self) -> read NumberStyle {
  number_style(@sources) else panic("a brand only loads if each of its languages has a style")
}

fn Context.value(self, name: Str) -> Str fails BadValue {
  from self

  @values.get(name) else fail :missing(name)
}

fn Context.number(self, name: Str) -> Number fails BadValue {
  Number.parse(@value(name)) else fail :not_a_number(name)
}
