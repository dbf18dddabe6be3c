// Fills in a template. Values are only ever copied into the text, and never parsed as wording.
import ./language { Tag }
import ./numbers { Number, NumberStyle }
import ./plural { Rule }
import ./template { Plural, Template }

pub type Values = Map<Text, Text>

pub type BadValue = missing(name: Text) | not_a_number(name: Text)

// `language` is the one that the template is written in. The reader's isn't known here.
pub data Context { language: Tag, style: read NumberStyle, values: read Values }

pub fn render(template: Template, context: Context) -> Text fails BadValue {
  var text = ""
  for part in template {
    match part {
      :words(words) => text.add(words)
      :value(name) => text.add(context.value(name))
      :number(name) => text.add(context.style.format(context.number(name)))
      :select(select) =>
        text.add(render(select.arms.get(context.value(select.name)) else select.other, context))
      :plural(choice) =>
        text.add(render(plural_arm(choice, context.language, context.number(choice.name)), context))
    }
  }

  text
}

fn plural_arm(choice: Plural, language: Tag, count: Number) -> read Template {
  from choice

  if count.to_int() is some(integer) and choice.exact.get(integer) is some(arm) { return arm }
  rule = Rule.of(language) else panic("a plural only parses in a language that has a rule")
  choice.forms.get(rule.form(count)) else panic("a plural has every form of its language")
}

fn Context.value(self, name: Str) -> Str fails BadValue {
  @values.get(name) else fail :missing(name)
}

fn Context.number(self, name: Str) -> Number fails BadValue {
  Number.parse(@value(name)) else fail :not_a_number(name)
}
