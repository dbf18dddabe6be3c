// Parses a message's text, which is written much as in ICU MessageFormat:
//
//     Hello, {name}
//     {role, select, owner {Your file} other {A file}}
//     {size, number} MB
//     {count, plural, =0 {No files} one {# file} other {# files}}
//     Witamy w {@product.locative}
//     {@product.gender, select, feminine {gotowa} other {gotowy}}
//
// A backslash quotes a brace, a # or itself. An apostrophe is just an apostrophe, since ICU's
// quoting would swallow the placeholder in French such as l'{name}.
import scan
import ./language { Tag }
import ./numbers { Number }
import ./plural { Form, Rule }

pub type Template = List<Part>

// Choices are large and rare, so they're kept behind a pointer, and a plain part stays small.
pub type Part =
  | words(Text)
  | insert(Subject)
  | number(name: Text)
  | select(Frozen<Select>)
  | plural(Frozen<Plural>)

pub type Subject = value(name: Text) | term(TermForm)

// One grammatical form of a brand's term, or a fact about it, such as its gender.
pub data TermForm { term: Text, form: Text }

pub data Select { subject: Subject, arms: Map<Text, Template>, other: Template }

// `forms` has exactly those of the language that the template was parsed for.
pub data Plural { name: Text, exact: Map<Int, Template>, forms: Map<Form, Template> }

// `count` names the value that # stands for, inside a plural.
data Scope { language: Tag, count: Text? = none }

const name_bytes = ascii_set_where(c => c is 'a'..='z' | 'A'..='Z' | '0'..='9' | '_' | '-')
const special_bytes = ascii_set(`{}#\`)

pub fn parse(text: Str, language: Tag) -> Template fails scan.ParseError {
  var input = scan.new(text)
  parts = parse_parts(edit input, Scope { language }) catch TooDeep(_) {
    fail input.error("this is nested too deeply")
  }

  if not input.is_at_end() { fail input.error("this brace closes nothing") }
  parts
}

// Every form that the template may ask for, in any of its arms.
pub fn term_forms(template: Template) -> List<TermForm> {
  template.flat_map(part => match part {
    :words(_) | :number(_) => []
    :insert(subject) => subject.term_forms()
    :select(select) => select.subject.term_forms() + in_arms(select.arms) + term_forms(select.other)
    :plural(choice) => in_arms(choice.exact) + in_arms(choice.forms)
  })
}

fn in_arms<K: Key>(arms: Map<K, Template>) -> List<TermForm> {
  var found = List<TermForm>()
  for _, arm in arms { found += term_forms(arm) }
  found
}

fn Subject.term_forms(self) -> List<TermForm> {
  if self is :term(wanted) { [wanted] } else { [] }
}

// Stops at the end, or before a closing brace.
fn parse_parts(edit input: scan.Scanner, scope: Scope) -> Template {
  max_depth 32

  var parts = List<Part>()
  while input.peek_byte() is some(next) and next != '}' {
    if input.eat(`{`) {
      parts.push(parse_placeholder(edit input, scope))
      input.expect_token(`}`)
    } else if input.eat("#") {
      parts.push(if scope.count is some(name) { :number(name) } else { :words("#") })
    } else if input.eat(`\`) {
      parts.push(:words(parse_quoted(edit input)))
    } else {
      parts.push(:words(input.eat_until_one_of(special_bytes)))
    }
  }

  parts
}

fn parse_quoted(edit input: scan.Scanner) -> Text {
  for mark in [`{`, `}`, "#", `\`] {
    if input.eat(mark) { return mark }
  }

  fail input.error("a backslash can only quote a brace, a # or a backslash")
}

fn parse_name(edit input: scan.Scanner) -> Text {
  name = input.eat_word(name_bytes)
  if name.is_empty() { fail input.error("expected a name") }
  name
}

fn parse_subject(edit input: scan.Scanner) -> Subject {
  if not input.eat_token("@") { return :value(parse_name(edit input)) }
  term = parse_name(edit input)
  input.expect_token(".")
  :term(TermForm { term, form: parse_name(edit input) })
}

fn parse_placeholder(edit input: scan.Scanner, scope: Scope) -> Part {
  subject = parse_subject(edit input)
  if not input.eat_token(",") { return :insert(subject) }
  kind = parse_name(edit input)
  if kind == "select" {
    return :select(Frozen.of(parse_select(edit input, scope, subject)))
  }

  :value(name) = subject else fail input.error("expected select, since a term isn't a number")
  match kind {
    "number" => :number(name)
    "plural" => :plural(Frozen.of(parse_plural(edit input, scope.language, name)))
    else => fail input.error("expected number, select or plural")
  }
}

fn parse_select(edit input: scan.Scanner, scope: Scope, take subject: Subject) -> Select {
  var arms = parse_arms(edit input, scope)
  if arms.any((label, _) => label.starts_with("=")) {
    fail input.error("a select's label has no =, which is only for a plural's counts")
  }

  other = arms.swap_remove("other") else fail input.error("a select needs an arm for other")
  Select { subject, arms, other }
}

// A missing form is refused, since a stand-in would be bad grammar that only some counts reveal.
fn parse_plural(edit input: scan.Scanner, language: Tag, name: Str) -> Plural {
  rule = Rule.of(language) else fail input.error("the plural rule of {language.text} isn't known")
  var exact = Map<Int, Template>(), forms = Map<Form, Template>()
  for label, arm in parse_arms(edit input, Scope { language, count: name }) {
    if Number.parse(label.trim_prefix("="))?.to_int() is some(count) and label == "={count}" {
      exact[count] = arm
    } else if Form.from_name(label) is some(form) and rule.forms().has(form) {
      forms[form] = arm
    } else {
      fail input.error("{language.text} has no plural form called {label}")
    }
  }

  for form in rule.forms() {
    if not forms.has(form) {
      fail input.error("{language.text} needs an arm for {form.name}")
    }
  }

  Plural { name, exact, forms }
}

// Returns each arm by its label.
fn parse_arms(edit input: scan.Scanner, scope: Scope) -> Map<Text, Template> {
  input.expect_token(",")
  var arms = Map<Text, Template>()
  while input.skip_to_token() is some(next) and next != '}' {
    label = if input.eat("=") { "={parse_name(edit input)}" } else { parse_name(edit input) }
    if arms.has(label) { fail input.error("there are two arms for {label}") }
    input.expect_token(`{`)
    arms[label] = parse_parts(edit input, scope)
    input.expect_token(`}`)
  }

  arms
}
