import ./blame { Cause }
import ./waves { Catch }

fn spot(turn: Size, square: Int) -> Spot { Spot { turn, square } }

// The player's wave crosses the end of the ring. Cy's stops just one commuter, for one turn.
fn two_waves() -> List<Wave> {
  [
    Wave {
      cause: Cause { author: 0, act: :braking, turn: 1, lane: :outer },
      stops: [spot(1, 1), spot(3, 0), spot(4, 0), spot(6, 59), spot(7, 59)],
      catches: [
        Catch { racer: 2, spot: spot(4, 58) },
        Catch { racer: 0, spot: spot(7, 58) },
        Catch { racer: 2, spot: spot(7, 57) },
      ],
      first_place: -3,
      rear_place: -5,
    },
    Wave {
      cause: Cause { author: 3, act: :cutting_in, turn: 3, lane: :outer },
      stops: [spot(4, 30)],
      catches: [Catch { racer: 3, spot: spot(6, 29) }],
      first_place: -1,
      rear_place: -1,
    },
  ]
}

test "the chart draws each wave in its author's letter, and lists it" {
  expect chart_lines(two_waves(), 7)[2..] == [
    "",
    "There were no waves in the inner lane.",
    "",
    " turn + outer lane ------------------------------------------------+ new waves",
    "    1 |yY                                                          | 1",
    "    4 |y                            *C                           *y| 2",
    "    7 |                                                         **y|",
    "      +------------------------------------------------------------+",
    "",
    " wave  began when   on turn  lane   turns  squares back  caught",
    "    1  You braked         1  outer      7             2  You, Bo x2",
    "    2  Cy cut in          3  outer      1             0  Cy",
  ]
}

expect chart_lines([], 0) == ["Nobody has started a wave."]

test "the news covers just one turn" {
  expect news_lines(two_waves(), 2) == []
  expect news_lines(two_waves(), 4)
    == ["  Bo ran into your wave 1, from turn 1.", "  Cy cut in, and started wave 2."]
  expect news_lines(two_waves(), 6) == ["  Cy ran into their own wave 2, from turn 3."]
  expect news_lines(two_waves(), 7)[0] == "  You ran into your own wave 1, from turn 1."
}

expect owner(1, 0) == "Ada's"
