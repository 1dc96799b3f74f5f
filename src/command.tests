expect parse_command("") == :drive([:faster])
expect parse_command(" Brake ") == :drive([:brake])
expect parse_command("fhlsb") == :drive([:faster, :hold, :lane, :slower, :brake])
expect parse_command("lane FF") == :drive([:lane, :faster, :faster])
expect parse_command("look") == :look([])
expect parse_command("look bf lane") == :look([:brake, :faster, :lane])
expect parse_command("chart") == :chart
expect parse_command("help") == :help
expect parse_command("q") == :quit

test "a line with a slip in it makes no move at all" {
  expect parse_command(each("ffx", "f break", "quit now", "look x", "3", "fé")) is none
}

expect parse_command("back") == :back(1)
expect parse_command("back 0") == :back(0)
expect parse_command("  BACK \t To 012 ") == :back_to(12)
expect parse_command("back {"0".repeat(99)}3") == :back(3)
expect parse_command("back to {"9".repeat(99)}") == :back_to(Size.largest())

test "anything after back but digits, or to and digits, is a slip" {
  rest =
    each("-1", "+1", "1.0", "1_0", "1,000", "0x1", "٣", "1 f", "1 2", "to", "{"9".repeat(99)}x")
  expect parse_command("{each("back", "back to")} {rest}") is none
}

test "back isn't a move" {
  expect parse_command(each("f back", "look back", "back3")) is none
}
