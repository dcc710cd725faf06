// Each # is a quarter hour of work.
fn hours(marks: Str) -> List<Bool> { marks.bytes.map(mark => mark == '#') }

fn party(worked: [Bool], max_overlap: Size) -> Party {
  Party { worked, max_overlap, received: Set() }
}

// Returns a letter for each slot's verdict.
fn verdicts(one: Party, other: Party) -> Text {
  var letters = ""
  for slot in 0..one.worked.size {
    letters.add(match judge(one, other, slot) {
      none => "."
      some(:agreed) => "a"
      some(:too_long) => "l"
      some(:stand_in) => "s"
      some(:at_edge) => "e"
    })
  }

  letters
}

test "each stretch is judged whole and alone, by the smaller max_overlap" {
  (of_acme, of_brill, expected) = each(
    (0, 9, "ll.lll.l.ll"),
    (1, 1, "ll.lll.a.ll"),
    (9, 2, "ee.lll.a.ee"),
    (2, 9, "ee.lll.a.ee"),
    (3, 3, "ee.aaa.a.ee"),
  )

  (acme, brill) = (hours("##.#####.##"), hours("######.####"))
  expect verdicts(party(acme, of_acme), party(brill, of_brill)) == expected
}

test "a short stretch is a stand-in's if any of it was received, even at the edge" {
  (slot, expected) = each(
    (0, "ss.lll.aa.ee"),
    (4, "ee.lll.aa.ee"),
    (6, "ee.lll.aa.ee"),
    (7, "ee.lll.ss.ee"),
    (8, "ee.lll.ss.ee"),
  )

  (acme, brill) = (hours("##.######.##"), hours("######.#####"))
  var parties = [party(acme, 2), party(brill, 2)]
  parties[each(0, 1)].received.add(slot)
  expect verdicts(parties[0], parties[1]) == expected
}
