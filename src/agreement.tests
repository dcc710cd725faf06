// Each # is a quarter hour of work in the new roster. The old one has work in all of them.
fn duty(client: Str, by_new: Str, max_overlap: Size) -> Compared {
  Compared {
    assistant: "Maria",
    client,
    by_new: by_new.bytes.map(mark => mark == '#'),
    by_old: List.filled(by_new.size, true),
    max_overlap,
  }
}

// Returns a letter for each slot's verdict.
fn verdicts(one: Compared, other: Compared) -> Text {
  var letters = ""
  for slot in 0..one.by_new.size {
    letters.add(match judge(one, other, slot) {
      none => "."
      some(:agreed) => "a"
      some(:too_long) => "l"
      some(:stand_in) => "s"
      some(:at_edge) => "e"
    })
  }

  letters
}

test "each stretch is judged whole and alone, by the smaller max_overlap" {
  (of_acme, of_brill, expected) = each(
    (0, 9, "ll.lll.l.ll"),
    (1, 1, "ll.lll.a.ll"),
    (9, 2, "ee.lll.a.ee"),
    (2, 9, "ee.lll.a.ee"),
    (3, 3, "ee.aaa.a.ee"),
  )

  acme = duty("Acme", "##.#####.##", of_acme)
  brill = duty("Brill", "######.####", of_brill)
  expect verdicts(acme, brill) == expected
}

test "a short stretch is a stand-in's if any of it was received, even at the edge" {
  (slot, expected) = each(
    (0, "ss.lll.aa.ee"),
    (4, "ee.lll.aa.ee"),
    (6, "ee.lll.aa.ee"),
    (7, "ee.lll.ss.ee"),
    (8, "ee.lll.ss.ee"),
  )

  var duties = [duty("Acme", "##.######.##", 2), duty("Brill", "######.#####", 2)]
  duties[each(0, 1)].received.add(slot)
  expect verdicts(duties[0], duties[1]) == expected
}
