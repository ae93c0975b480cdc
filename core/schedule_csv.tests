test "columns are found by name, and times may have any offset" {
  text = """
    end,genre,program,start
    1970-01-01T01:01:30+01:00,news,"News, then weather",1970-01-01T00:00:00.000Z
    """

  expect parse_slots(text) == [Slot { program: "News, then weather", start: 0, end: 90 }]
}

test "a header alone is a schedule with no slots" {
  expect parse_slots("program,start,end\n").is_empty()
}

// Otherwise an empty reply or an error page would withdraw all of a channel's slots.
test "text without the header isn't an empty schedule" {
  expect parse_slots(each("", "\n", "Service unavailable", "program,start\n")) fails _
}

test "a bad cell is refused, with its line and column" {
  (row, column) = each(
    (" ,1970-01-01T00:00:00Z,1970-01-01T00:01:00Z", "program"),
    ("News,1970-01-01T00:00:00,1970-01-01T00:01:00Z", "start"),
    ("News,1970-01-01T00:00:00Z,1970-01-01T00:01:00.5Z", "end"),
    ("News,1970-01-01T00:00:00Z,", "end"),
  )

  expect parse_slots("program,start,end\n{row}\n") fails csv.RecordError(e)
    and e.line == 2
    and e.column == column
}
