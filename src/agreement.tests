// Each # is a quarter hour of work in the new roster. The old one has work in all of them.
fn duty(client: Str, by_new: Str, max_overlap: Size) -> Compared {
  Compared {
    assistant: "Maria",
    client,
    by_new: by_new.bytes.map(mark => mark == '#'),
    by_old: List.filled(by_new.size, true),
    max_overlap,
  }
}

test "each stretch is judged whole and alone, by the smaller max_overlap" {
  (of_acme, of_brill, agreed) = each(
    (0, 9, "..........."),
    (1, 1, ".......#..."),
    (9, 2, "##.....#.##"),
    (2, 9, "##.....#.##"),
    (3, 3, "##.###.#.##"),
  )

  acme = duty("Acme", "##.#####.##", of_acme)
  brill = duty("Brill", "######.####", of_brill)
  for slot, mark in agreed.bytes { expect is_agreed_at(acme, brill, slot) == (mark == '#') }
}
