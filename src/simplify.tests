import ./parser

// Compiles changes to a single field, a, and spells the formulas.
fn compiled(kind: Str, changes: Str) -> List<Text> {
  history = parser.parse("version 1 field a {kind} version 2 {changes}")
  formulas = history.compile().formulas
  formulas.map((name, formula) => "{name} = {formula.spelling()}").sorted()
}

test "mappings of codes become one" {
  expect compiled("codes 1, 2, 3", `map a 1 => "PU" 2 => "DL"  map a "PU" => "up" 3 => 4`)
    == [`a = a | map 1 => "up", 2 => "DL", 3 => 4`]
}

test "a split of codes becomes a mapping for each half" {
  expect compiled(`codes "DL-1", "PU"`, `split a at "-" into a, b`)
    == [`a = a | map "DL-1" => "DL"`, `b = a | map "DL-1" => "1", "PU" => missing`]
}

test "a default goes through the mappings after it, and not those before it" {
  expect compiled("optional text", `default a = "x"  map a "x" => "y"`)
    == [`a = a | map "x" => "y", missing => "y"`]
  expect compiled("optional text", `map a "x" => "y"  default a = "x"`)
    == [`a = a | map missing => "x", "x" => "y"`]
}

test "a mapping that's later undone leaves no work" {
  expect compiled("text", `map a "x" => 1  rename a to b  map b 1 => "x"`) == ["b = a"]
}

test "an entry for a value that old events can't have is dropped" {
  expect compiled("codes 1", `allow a 2  map a 2 => 1`) == ["a = a"]
  expect compiled("text", `split a at "/" into a, b  map a "N/A" => ""  delete b`)
    == [`a = a | before "/"`]
}
