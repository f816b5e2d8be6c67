import ./panes { painted }

const amber = Wings.plain(:amber)
const azure = Wings.plain(:azure)

fn feed(edit mind: Mind, count: Int, wings: Wings, taste: Taste) {
  for _ in 0..count { mind.learn(Meal { wings, taste }) }
}

// How many pangs of hunger it takes before the bird would attack these wings.
fn patience(take mind: Mind, wings: Wings) -> Int {
  var pangs = 0
  while not mind.would_attack(wings) {
    mind.grow_hungrier()
    pangs += 1
  }

  pangs
}

test "a bird that has eaten nothing tries anything at its first pang" (wings: Wings) {
  expect patience(Mind(), wings) == 1
}

test "one bitter meal makes its wings risky, and similar wings a little less so" {
  var mind = Mind()
  feed(edit mind, 1, amber, :bitter)
  expect mind.risk(amber) == 800
  three_off = painted(amber, :ink, [panes.fore_root, panes.fore_front_band, panes.fore_back_band])
  expect mind.risk(three_off) == 705
  expect mind.risk(azure) == 0
}

test "impostors wear a warning thin, so the bird samples it sooner" {
  var mind = Mind()
  feed(edit mind, 12, amber, :bitter)
  expect mind.risk(amber) == 979
  while_honest = patience(mind, amber)

  feed(edit mind, 9, amber, :tasty)
  expect mind.risk(amber) == 244
  expect patience(mind, amber) * 5 < while_honest
}

test "a lesson is forgotten twelve meals later" {
  var mind = Mind()
  feed(edit mind, 1, amber, :bitter)
  feed(edit mind, 11, azure, :tasty)
  expect mind.risk(amber) == 800
  feed(edit mind, 1, azure, :tasty)
  expect mind.risk(amber) == 0
}

test "a bird whose memory is full goes on learning from each meal" {
  var mind = Mind()
  feed(edit mind, 12, amber, :tasty)
  feed(edit mind, 1, amber, :bitter)
  expect mind.risk(amber) == 81
  feed(edit mind, 11, amber, :bitter)
  expect mind.risk(amber) == 979
  feed(edit mind, 1, amber, :tasty)
  expect mind.risk(amber) == 897
}
