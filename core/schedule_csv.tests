import ../tests/helpers { refusal }

test "columns are found by name, and times may have any offset" {
  text = """
    end,genre,program,start
    1970-01-01T01:01:30+01:00,news,"News, then weather",1970-01-01T00:00:00.000Z

    """

  expect parse_slots("one", text) == [Slot { program: "News, then weather", start: 0, end: 90 }]
}

test "a header alone is a schedule with no slots" {
  expect parse_slots("one", "program,start,end\n").is_empty()
}

// Otherwise an empty reply or an error page would withdraw all of a channel's slots.
test "text without the header isn't an empty schedule" {
  expect parse_slots("one", "") fails BadListing.no_last_line_break

  (text, missing) =
    each(("\n", "program"), ("Service unavailable\n", "program"), ("program,start\n", "end"))
  expect parse_slots("one", text) fails csv.RecordError(e) and e.line == 1 and e.column == missing
}

test "a bad cell is refused, with its line and column" {
  (row, column) = each(
    (" ,1970-01-01T00:00:00Z,1970-01-01T00:01:00Z", "program"),
    ("News,1970-01-01T00:00:00,1970-01-01T00:01:00Z", "start"),
    ("News,1970-01-01T00:00:00Z,1970-01-01T00:01:00.5Z", "end"),
    ("News,1970-01-01T00:00:00Z,", "end"),
  )

  expect parse_slots("one", "program,start,end\n{row}\n") fails csv.RecordError(e)
    and e.line == 2
    and e.column == column
}

// Skipping one would withdraw its slot.
test "a broken row refuses the whole text, even after a good one" {
  good = "program,start,end\nNews,1970-01-01T00:00:00Z,1970-01-01T00:01:00Z\n"
  expect parse_slots("one", good).size == 1

  not_a_time = "must be a date and time, such as 2026-01-02T03:04:05Z"
  (broken, reason) = each(
    ("Quiz,1970-01-01T00:01:00Z", "a row has a different number of cells than the header"),
    ("Quiz,1970-01-01T00:01:00Z,1970-01-01T00:0", "end: {not_a_time}"),
    ("\"Quiz,1970-01-01T00:01:00Z,1970-01-01T00:02:00Z", "a quote isn't closed"),
    ("Quiz,1970-01-01T00:01:00.001Z,1970-01-01T00:02:00Z", "start: must be a whole second"),
    ("Quiz,1970-02-30T00:00:00Z,1970-03-30T00:00:00Z", "start: {not_a_time}"),
    ("Quiz,1970-01-01T00:01:00Z,9999-12-31T23:59:59-01:00", "end: {not_a_time}"),
  )

  expect refusal(() => parse_slots("one", "{good}{broken}\n")) == "{reason}, on line 3"
}

test "a spreadsheet's byte order mark, line endings and blank rows are accepted" {
  text = "\u{feff}program,start,end\r\n,,\r\nNews,1970-01-01T00:00:00Z,1970-01-01T00:01:00Z\r\n"
  expect parse_slots("one", text) == [Slot { program: "News", start: 0, end: 60 }]
}
