import ./catalog { Section }
import ./helpers { tag }
import ./template as templates

fn fill(text: Str, given: [(Text, Text)] = [], language: Str = "en") -> Text {
  numbers = NumberStyle { decimal: ",", group: " " }
  section = Section { numbers, terms: Map(), messages: Map() }
  sources = [Source { section, language: tag(language), distance: 0, is_shared: false }]
  values = Map.of_pairs(copy given)
  render(templates.parse(text, tag(language)), Context {
    language: tag(language),
    sources,
    values,
  }).text
}

expect fill(`Hello, { name }!`, [("name", "Ola"), ("unused", "x")]) == "Hello, Ola!"
expect fill(`l'{name} \{name\} \\`, [("name", "été")]) == `l'été {name} \`
expect fill(`Hello, {name}!`) fails BadValue.missing("name")

test "a select takes the arm that the value names, or else other" {
  text = `{role, select, owner {Your file} other { {name}'s file }}.`
  expect fill(text, [("role", "owner")]) == "Your file."
  expect fill(text, [("role", "guest"), ("name", "Ola")]) == " Ola's file ."
  expect fill(text, [("name", "Ola")]) fails BadValue.missing("role")
}

test "a value is inserted as it is, whatever it holds" (value: Text) {
  given = value + `{secret}\`
  expect fill(`<{a}>`, [("a", given), ("secret", "x")]) == "<{given}>"
}

fn polish_files(count: Str) -> Text {
  text = `{n, plural, =0 {brak} one {# plik} few {# pliki} many {# plików} other {# pliku}}`
  fill(text, [("n", count)], "pl")
}

test "Polish counts files in four forms" {
  expect ["0", "1", "2", "5", "12", "21", "22", "1.5", "-2", "12345"].map(n => polish_files(n)) == [
    "brak", "1 plik", "2 pliki", "5 plików", "12 plików", "21 plików", "22 pliki", "1,5 pliku",
    "-2 pliki", "12 345 plików",
  ]
  expect polish_files("0.5") == "0,5 pliku"
  expect polish_files("two") fails BadValue.not_a_number("n")
}

test "an exact arm is for that very count, however it's written" {
  text = `{n, plural, =1 {plus} =-1 {minus} =0 {zero} other {other}}`
  expect ["1", "1.0", "01", "-1", "-1.00", "-0", "1.01", "-0.5", "11"].map(
    n => fill(text, [("n", n)], "ja")
  ) == ["plus", "plus", "plus", "minus", "minus", "zero", "other", "other", "other"]
}

test "an arm that parses is taken for the value that it names" (count: Int) {
  value = each("{count}", "{Int.max_value()}", "0{count}", "{count}.0", "a{count}")
  label = each("", "=") + value
  text = `{v, ` + each("select", "plural") + ", {label} " + `{taken} other {passed over}}`
  _ = templates.parse(text, tag("ja")) catch _ { return }
  expect (text, fill(text, [("v", value)], "ja")) == (text, "taken")
}

test "# is the nearest plural's count, and plain text outside one" {
  text = `#{a, plural, other {\## {b, plural, other {#}} {b, select, other {#}}}}`
  expect fill(text, [("a", "1"), ("b", "2")], "ja") == "##1 2 1"
}

expect fill(`{n, number} in {n}`, [("n", "2027")]) == "2 027 in 2027"

test "no run of words or value is cut off, however long" {
  long = "żółw ".repeat(20_000)
  expect fill(long + `{a, select, other {` + long + `{a}}}`, [("a", long)]) == long.repeat(3)
}
