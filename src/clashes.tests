// Each # is a quarter hour of work.
fn duty(assistant: Str, client: Str, by_new: Str, by_old: Str) -> Compared {
  Compared {
    assistant,
    client,
    by_new: by_new.bytes.map(mark => mark == '#'),
    by_old: by_old.bytes.map(mark => mark == '#'),
  }
}

fn clash(first: Size, second: Size, start: Size, end: Size) -> Clash {
  Clash { first, second, spans: [Span { start, end }] }
}

test "a clash that moves is partly created, partly existing and partly cleared" {
  duties = [duty("Maria", "Acme", "#####", "#####"), duty("Maria", "Brill", "###..", "..###")]
  expect find_clashes(duties, 5, :created) == [clash(0, 1, 0, 2)]
  expect find_clashes(duties, 5, :existing) == [clash(0, 1, 2, 3)]
  expect find_clashes(duties, 5, :cleared) == [clash(0, 1, 3, 5)]
}

test "back-to-back shifts and other assistants' shifts don't clash" {
  duties = [
    duty("Maria", "Acme", "##..", "##.."),
    duty("Paolo", "Brill", "####", "####"),
    duty("Maria", "Brill", "..##", "..##"),
  ]

  expect find_clashes(duties, 4, each(Status.all)).is_empty()
}

test "a third client who joins an old clash creates two new ones" {
  duties = [
    duty("Maria", "Acme", "#", "#"),
    duty("Maria", "Brill", "#", "#"),
    duty("Maria", "Coral", "#", "."),
  ]

  expect find_clashes(duties, 1, :created) == [clash(0, 2, 0, 1), clash(1, 2, 0, 1)]
  expect find_clashes(duties, 1, :existing) == [clash(0, 1, 0, 1)]
}
