test "each kind of request is read" {
  expect parse("step add-index 1h30m 250ms")
    == :step(Step { name: "add-index", estimate: 90m, rollback: 250ms })
  expect parse("done add-index") == :done("add-index")
  expect parse("undone add-index") == :undone("add-index")
  expect parse("enter größe") == :enter("größe")
  expect parse(" leave \t swap ") == :leave("swap")
}

test "an estimate is above zero, and a rollback time may be zero" {
  expect parse("step a 1us 0s") == :step(Step { name: "a", estimate: 1us, rollback: 0s })
  expect parse("step a {each("0s", "-1s", "10", "soon", "99999999y")} 1s") fails :bad_estimate
  expect parse("step a 1s {each("-1s", "10", "never")}") fails :bad_rollback
}

test "a line with the wrong words is refused" {
  line = each("", "step a 1s", "step a 1s 1s 1s", "done", "enter two words", "ENTER a", "hello")
  expect parse(line) fails :unknown
}

test "a section may list its steps" {
  expect parse("enter cutover copy 30m 10m swap 15m 0s") == :plan("cutover", [
    Step { name: "copy", estimate: 30m, rollback: 10m },
    Step { name: "swap", estimate: 15m, rollback: 0s },
  ])
}

test "each listed step is read as a step is" {
  expect parse("enter s a 1s") fails :bad_list
  expect parse("enter s a 1s 1s {each("b", "b 1s")}") fails :bad_list
  expect parse("enter s a 1s 1s b {each("0s", "soon")} 1s") fails :bad_estimate
  expect parse("enter s a 1s 1s b 1s {each("-1s", "c")}") fails :bad_rollback
}

test "a name can't hold control characters or stray bytes" {
  expect parse(concat(["enter a", [each(u8(0), 27, 255)]])) fails :not_text
}

test "any step reads back as it was announced" (estimate: Positive, rollback: NonNegative) {
  line = "step a {time.format_duration(estimate)} {time.format_duration(rollback)}"
  expect parse(line) == :step(Step { name: "a", estimate, rollback })
}
