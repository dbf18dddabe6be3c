import ./helpers { tag }

fn problem(text: Str, language: Str = "en") -> Text {
  _ = parse(text, tag(language)) catch e { return e.message }
  "accepted"
}

test "a brace has to be matched or quoted" {
  expect problem(each(`{`, `{name`, `{}`, `{a b}`, `{a, select, other {x}`)).starts_with("expected")
  expect problem(`a } b`) == "this brace closes nothing"
  expect problem(each(`C:\temp`, `a\`)).starts_with("a backslash can only quote")
}

test "a select has one arm for each label, and one for other" {
  expect problem(`{a, select, x {1}}`) == "a select needs an arm for other"
  expect problem(`{a, select, x {1} x {2} other {}}`) == "there are two arms for x"
  expect problem(`{a, date}`).starts_with("expected")
}

test "a select can't have an arm for an exact count" {
  expect problem(`{n, select, =0 {No files} other {Files}}`)
    == "a select's label has no =, which is only for a plural's counts"
}

test "a plural has exactly the forms of its language" {
  english = `{n, plural, one {# file} other {# files}}`
  expect problem(english, "en") == "accepted"
  expect problem(english, "pl") == "pl needs an arm for few"
  expect problem(english, "ja") == "ja has no plural form called one"
  expect problem(`{n, plural, =1 {} =01 {} other {}}`, "ja") == "ja has no plural form called =01"
}

test "a language with no known rule can have any wording but a plural" {
  expect problem(`{n, plural, other {}}`, "tlh") == "the plural rule of tlh isn't known"
  expect problem(`nuqneH, {name}`, "tlh") == "accepted"
}

test "a term is always asked for in a form" {
  expect problem(each(`{@product}`, `{@product.}`, `{@product.name, number}`))
    .starts_with("expected")
}

test "a term is found in every kind of arm" {
  text = `{@a.x}{@b.x, select, y {{@c.x}} other {{n, plural, =0 {{@d.x}} other {{@e.x}}}}}`
  expect term_forms(parse(text, tag("ja"))).map(wanted => wanted.term).join("") == "abcde"
}

test "nesting has a limit" {
  expect problem(`{a, select, other {`.repeat(10) + `}}`.repeat(10)) == "accepted"
  expect problem(`{a, select, other {`.repeat(10_000)) == "this is nested too deeply"
}

test "no text makes the parser panic" (text: Text) { _ = problem(text) }
