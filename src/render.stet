// Fills in a template. Values are only ever copied into the text, and never parsed as wording.
import ./template { Template }

pub type Values = Map<Text, Text>

pub type BadValue = missing(name: Text)

pub fn render(template: Template, values: Values) -> Text fails BadValue {
  var text = ""
  for part in template {
    match part {
      :words(words) => text.add(words)
      :value(name) => text.add(value_of(values, name))
      :select(select) =>
        text.add(render(select.arms.get(value_of(values, select.name)) else select.other, values))
    }
  }

  text
}

fn value_of(values: Values, name: Str) -> Str fails BadValue {
  values.get(name) else fail :missing(name)
}
