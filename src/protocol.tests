test "no line makes the parser panic" (command: Text, argument: List<u8>) {
  _ = parse(concat([
    each(command[..], "load", "mark", "wind", "locate", "transfer", "wait"),
    " ",
    argument,
  ])) catch _ {}
}

fn is_request(line: Str) -> Bool {
  _ = parse(line) catch _ { return false }
  true
}

test "each field of a description has the range that README.md gives" {
  (fields, least, most) = each(
    (`"length_mm":N`, 1, 5_000_000),
    (`"length_mm":9,"thickness_um":N`, 10, 100),
    (`"length_mm":9,"width_um":N`, 3000, 51_000),
    (`"length_mm":9,"hub_diameter_mm":N`, 30, 150),
    (`"length_mm":9,"empty_inertia_g_cm2":N`, 100, 100_000),
    (`"length_mm":9,"max_tension_mn":N`, 100, 20_000),
    (`"length_mm":9,"splice_speed_mm_s":N`, 1, 5000),
    (`"length_mm":9,"splices_mm":[N]`, 0, 9),
    (`"length_mm":9,"fragile":[{"from_mm":0,"to_mm":0,"max_speed_mm_s":N}]`, 1, 5000),
    (`"length_mm":9,"fragile":[{"from_mm":4,"to_mm":N,"max_speed_mm_s":1}]`, 4, 9),
    (`"length_mm":9,"restricted":[{"from_mm":4,"to_mm":N}]`, 4, 9),
  )

  for n in [least - 1, least, most, most + 1] {
    expect is_request("load \{{fields.replace("N", "{n}")}}") == (least <= n <= most)
  }
}

test "a reel may have 1000 marks of each kind, and no more" {
  (field, mark) = each(
    ("fragile", `{"from_mm":1,"to_mm":2,"max_speed_mm_s":3}`),
    ("splices_mm", "1"),
    ("restricted", `{"from_mm":1,"to_mm":2}`),
  )

  count = each(1000, 1001)
  marks = "{mark},".repeat(count - 1) + mark
  expect is_request("load \{\"length_mm\":9,\"{field}\":[{marks}]}") == (count == 1000)
}

expect parse("wind forward") == Request.give(:wind(:forward, 40_000))
expect parse("  wind  back  250 \r") == Request.give(:wind(:back, 2000))
expect parse("wait") == Request.wait(none)
expect parse("wait 99999999999999999999") fails Refusal.bad_argument(_)
expect parse("") fails Refusal.unknown_command

test too_long {
  " mark \{" => :mark_too_long
  "mark    " => :mark_too_long
  "    mark" => :line_too_long
  "mark\t\t" => :line_too_long
  "marks \{" => :line_too_long
  "load \{"  => :line_too_long
}
