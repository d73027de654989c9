test "a time may be written in several ways" {
  text = each(
    "1970-01-02 00:00:01",
    "1970-01-02T00:00:01",
    "1970-01-02T00:00:01Z",
    "1970-01-02 00:00:01.0004",
    "1970-01-01 16:00:01-08:00",
  )
  expect parse(text) == 86_401_000
}

test "a time that's ambiguous or doesn't exist is refused" {
  text = each("", "2026-05-01", "01/05/2026 06:30:00", "2026-02-30 06:30:00", "2026-05-01 24:30:00")
  expect parse(text) is none
}

test "a time reads back as it was written" (at: Time) { expect parse(format(at)) == at }

expect format(86_401_250) == "1970-01-02T00:00:01.250Z"
