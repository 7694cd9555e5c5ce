// A book that an earlier version wrote opens as it is, and a query leaves it so.
import server/scenarios { read_file_bytes }
import ./desk { prints, with_old_desk }

test "an old book with a journal opens as it is, and accepts offers with limits" with scenarios {
  with_old_desk(() => {
    expect prints("desk list") == "offer 2: 3500 + 27 per ton\noffer 3: 4000 + 27.5 per ton\n"
    expect prints("desk check") == "ok: 2 offers (1 winning) in 3 pages (0 free)\n"

    _ = prints("desk add 100 20 --min 5 --max 9")
    expect prints("desk stretches").lines() == [
      "[0, 5) offer 2: 3500 + 27 per ton",
      "[5, 9] offer 4: 100 + 20 per ton, min 5, max 9",
      "(9, inf) offer 2: 3500 + 27 per ton",
    ]
    expect prints("desk check") == "ok: 3 offers (2 winning) in 5 pages (0 free)\n"
  })
}

test "asking for whole tons changes no file, even with a journal waiting" with scenarios {
  with_old_desk(() => {
    before = (read_file_bytes("desk/pages"), read_file_bytes("desk/journal"))
    card = "0 tons and up, offer 2: 3500 + 27 per ton\n"
    expect prints("desk stretches --whole") == card
    expect prints("desk batch", "stretches --whole\n") == card
    expect (read_file_bytes("desk/pages"), read_file_bytes("desk/journal")) == before
  })
}
