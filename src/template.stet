// Parses a message's text, which is written much as in ICU MessageFormat:
//
//     Hello, {name}
//     {role, select, owner {Your file} other {A file}}
//
// A backslash quotes a brace or itself. An apostrophe is just an apostrophe, since ICU's quoting
// would swallow the placeholder in French such as l'{name}.
import scan

pub type Template = List<Part>

pub type Part = words(Text) | value(name: Text) | select(Select)

pub data Select { name: Text, arms: Map<Text, Template>, other: Template }

const name_bytes = ascii_set_where(c => c is 'a'..='z' | 'A'..='Z' | '0'..='9' | '_' | '-')
const special_bytes = ascii_set(`{}\`)

pub fn parse(text: Str) -> Template fails scan.ParseError {
  var input = scan.new(text)
  parts = parse_parts(edit input) catch TooDeep(_) { fail input.error("this is nested too deeply") }
  if not input.is_at_end() { fail input.error("this brace closes nothing") }
  parts
}

// Stops at the end, or before a closing brace.
fn parse_parts(edit input: scan.Scanner) -> Template {
  max_depth 32

  var parts = List<Part>()
  while input.peek_byte() is some(next) and next != '}' {
    if input.eat(`{`) {
      parts.push(parse_placeholder(edit input))
      input.expect_token(`}`)
    } else if input.eat(`\`) {
      parts.push(:words(parse_quoted(edit input)))
    } else {
      parts.push(:words(input.eat_until_one_of(special_bytes)))
    }
  }

  parts
}

fn parse_quoted(edit input: scan.Scanner) -> Text {
  for mark in [`{`, `}`, `\`] {
    if input.eat(mark) { return mark }
  }

  fail input.error("a backslash can only quote a brace or a backslash")
}

fn parse_name(edit input: scan.Scanner) -> Text {
  name = input.eat_word(name_bytes)
  if name.is_empty() { fail input.error("expected a name") }
  name
}

fn parse_placeholder(edit input: scan.Scanner) -> Part {
  name = parse_name(edit input)
  if not input.eat_token(",") { return :value(name) }
  match parse_name(edit input) {
    "select" => :select(parse_select(edit input, name))
    else => fail input.error("expected select")
  }
}

fn parse_select(edit input: scan.Scanner, name: Str) -> Select {
  var arms = parse_arms(edit input)
  other = arms.swap_remove("other") else fail input.error("a select needs an arm for other")
  Select { name, arms, other }
}

// Returns each arm by its label.
fn parse_arms(edit input: scan.Scanner) -> Map<Text, Template> {
  input.expect_token(",")
  var arms = Map<Text, Template>()
  while input.skip_to_token() is some(next) and next != '}' {
    label = parse_name(edit input)
    if arms.has(label) { fail input.error("there are two arms for {label}") }
    input.expect_token(`{`)
    arms[label] = parse_parts(edit input)
    input.expect_token(`}`)
  }

  arms
}
