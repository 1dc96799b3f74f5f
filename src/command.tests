expect parse_command("") == :drive([:faster])
expect parse_command(" Brake ") == :drive([:brake])
expect parse_command("fhlsb") == :drive([:faster, :hold, :lane, :slower, :brake])
expect parse_command("lane FF") == :drive([:lane, :faster, :faster])
expect parse_command("look") == :look([])
expect parse_command("look bf lane") == :look([:brake, :faster, :lane])
expect parse_command("chart") == :chart
expect parse_command("help") == :help
expect parse_command("q") == :quit

test "a line with a slip in it makes no move at all" {
  expect parse_command(each("ffx", "f break", "quit now", "look x", "3", "fé")) is none
}
