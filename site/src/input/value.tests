fn value_of(written: Str) -> Value? { Value.read(json.parse(written).root()) }

test "a value is written with the type and digits that were pasted" {
  written = each(`"007"`, `" a\"b "`, `""`, "1.50", "-0", "2E+0", "9007199254740993", "false")
  expect value_of(written)?.json() == written
}

expect value_of(each("null", "[1]", `{"a":1}`)) is none

test "only quotes and outer spaces don't tell values apart" {
  expect ["7", `"7"`, `" 7\t"`, `"7\u00a0"`].all(it => value_of(it)?.bare() == "7")
  expect [`"07"`, "7.0", "7e0"].all(it => value_of(it)?.bare() != "7")
  expect value_of("true")?.bare() == value_of(`"true"`)?.bare()
}
