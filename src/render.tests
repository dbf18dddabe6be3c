import ./template as templates

fn fill(text: Str, values: [(Text, Text)] = []) -> Text {
  render(templates.parse(text), Map.of_pairs(copy values))
}

expect fill(`Hello, { name }!`, [("name", "Ola"), ("unused", "x")]) == "Hello, Ola!"
expect fill(`l'{name} \{name\} \\`, [("name", "été")]) == `l'été {name} \`
expect fill(`Hello, {name}!`) fails BadValue.missing("name")

test "a select takes the arm that the value names, or else other" {
  text = `{role, select, owner {Your file} other { {name}'s file }}.`
  expect fill(text, [("role", "owner")]) == "Your file."
  expect fill(text, [("role", "guest"), ("name", "Ola")]) == " Ola's file ."
  expect fill(text, [("name", "Ola")]) fails BadValue.missing("role")
}

test "a value is inserted as it is, whatever it holds" (value: Text) {
  given = value + `{secret}\`
  expect fill(`<{a}>`, [("a", given), ("secret", "x")]) == "<{given}>"
}
