// The plan's clients, and the overlap that each allows.
part of plan_file

data Client {
  name: Name,
  zone: Text,
  holidays: List<time.Date> = [],
  old_offset: UtcOffset?,
  max_overlap: MaxOverlap?,
}

// A max_overlap is written like a time of day. It has its own type so that a wrong one is refused
// as a length, and not as a time.
data MaxOverlapInput { reading: time.TimeOfDay }

MaxOverlapInput is Shown {
  fn text(self) -> Text { "{@reading}" }
}

MaxOverlapInput is FromText {
  misfit = "must be a length from 00:00 to 23:45, such as 01:00"

  fn read(text: Str) -> MaxOverlapInput? {
    MaxOverlapInput { reading: try time.TimeOfDay.parse(text) }
  }
}

type MaxOverlap = MaxOverlapInput
  where quarters.of_day(it.reading) is not none, "must be on a quarter hour"

fn read_max_overlaps(clients: [Client]) -> Map<Text, Size> {
  claim every client in clients { client.max_overlap is none or result.has(client.name) }
  claim every name, length in result {
    any client in clients {
      client.name == name
        and client.max_overlap?.reading.ms_since_midnight() == length * units.ms_per_quarter
    }
  }

  var lengths = Map<Text, Size>()
  for client in clients {
    if client.max_overlap is some(given) { lengths[client.name] = quarter_of(given.reading) }
  }

  lengths
}
