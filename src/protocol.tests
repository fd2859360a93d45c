test "no line makes the parser panic" (command: Text, argument: List<u8>) {
  _ = parse(concat([each(command[..], "load", "wind", "locate", "wait"), " ", argument])) catch _ {}
}

expect parse("  wind  back  250 \r") == Request.give(:wind(:back, 2000))
expect parse("wait") == Request.wait(1h)
expect parse("wait 99999999999999999999") fails BadLine.bad_argument(_)
expect parse("") fails BadLine.unknown_command
