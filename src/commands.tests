test "each command is recognized, whatever its case and the spaces around it" {
  cases: List<(Str, Command)> = [
    ("", :ask(:map(none))),
    ("map", :ask(:map(none))),
    ("map x", :ask(:map(0))),
    ("map   z", :ask(:map(2))),
    ("help", :ask(:help)),
    ("?", :ask(:help)),
    ("moves", :ask(:moves)),
    ("hint", :ask(:hint)),
    ("try  xy run e 3", :ask(:preview("xy run e 3"))),
    ("auto", :act(:auto)),
    ("undo", :act(:undo)),
    ("redo", :act(:redo)),
    ("quit", :act(:quit)),
    ("save", :save("")),
  ]

  (line, command) = each(cases)
  expect parse(each(copy line, " \t{line.upper_ascii()} \r")) == command
}

expect parse("  SAVE \t Night-2 \r") == :save("Night-2")

test "a line that's only nearly a command is taken as a turn" {
  line = each("map w", "map xy", "map é", "map\tx", "mapx", "try", "try\te", "undo 2", "saved")
  expect parse(line) == :act(:play(line))
}
