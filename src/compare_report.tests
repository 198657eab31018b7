import ./old_tutor { Sound, Word }
import ./trial { Opening, Practice, Sitting }

fn misread_ship(blamed: Sound?, causes: List<Sound>) -> Mistake {
  Mistake { word: Word { text: "ship", sounds: ["sh", "i", "p"] }, blamed, causes }
}

test "a diary's figures" {
  practice = [true, false, false].map(was_known => Practice { sound: "s", was_known })
  diary = Diary {
    sittings: [
      Sitting { day: 1, practice, words_read: 6, mistakes: [misread_ship(none, [])] },
      Sitting { day: 2, words_read: 4 },
    ],
    openings: Map.of([0, 1, 2], at => (at, Opening { day: at + 1, is_too_early: at == 0 })),
  }

  expect figures(diary, 2) == ["2", "3", "1", "3", "67%", "10%"]
  expect figures(Diary {}, 0) == ["0", "0", "0", "0", "-", "-"]
}

test "the blame score leaves out slips and the old rules" {
  var score = BlameScore {}
  score.add(misread_ship("sh", ["sh"]))
  score.add(misread_ship("sh", ["sh", "p"]))
  score.add(misread_ship("sh", ["i"]))
  score.add(misread_ship("sh", []))
  score.add(misread_ship(none, ["i"]))
  expect score.summary().contains("67% of 3 mistakes") and score.summary().contains("score 44%")
}
