// The plan's clients, and the overlap that each allows.
part of plan_file

data Client {
  name: Name,
  zone: Text,
  holidays: List<time.Date> = [],
  old_offset: UtcOffset?,
  max_overlap: MaxOverlap?,
}

// A length of time, which has the form and the range of a time of day.
data Length { reading: time.TimeOfDay }

Length is Shown {
  fn text(self) -> Text { "{@reading}" }
}

Length is FromText {
  misfit = "must be a length from 00:00 to 23:45, such as 01:00"

  fn read(text: Str) -> Length? { Length { reading: try time.TimeOfDay.parse(text) } }
}

type MaxOverlap = Length where quarters.of_day(it.reading) is not none, "must be on a quarter hour"

fn read_max_overlaps(clients: [Client]) -> Map<Text, Size> {
  claim every client in clients { client.max_overlap is none or result.has(client.name) }
  claim every name, length in result {
    any client in clients {
      client.name == name and client.max_overlap?.reading.ms_since_midnight() == length * 900_000
    }
  }

  var lengths = Map<Text, Size>()
  for client in clients {
    if client.max_overlap is some(given) { lengths[client.name] = quarter_of(given.reading) }
  }

  lengths
}
