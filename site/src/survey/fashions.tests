import shading { vec2 }
import ../life/founders

test "a new valley has its six founding fashions, which no bird is wary of yet" {
  current = Fashions(Valley(1)).current
  expect current.map(fashion => (fashion.bitter, fashion.tasty))
    == [(135, 0), (135, 0), (100, 70), (123, 25), (135, 0), (132, 6)]
  expect founders.all.all(wings => current.any(fashion => fashion.wings == wings))
  expect current.all(fashion => fashion.wariness == 0)
}

test "a near copy joins a fashion, and a new pattern starts its own" {
  var valley = Valley(1), fashions = Fashions(valley)
  first = copy fashions.current[0]
  expect valley.release(:tasty, first.wings.repainted(0, :jade).repainted(1, :jade), vec2(50, 50))
  expect valley.release(:tasty, Wings.plain(:chalk), vec2(50, 50))
  fashions.review(valley)
  expect fashions.current[0] == Fashion { ..first, tasty: 40 }
  expect fashions.current.size == 7
  expect fashions.current[6].name() == "Chalk pipers" and fashions.current[6].tasty == 40
}

test "the birds are soon wary of an honest fashion, and less so of one that's full of impostors" {
  var valley = Valley(1)
  for _ in 0..4000 { valley.step() }
  current = Fashions(valley).current
  honest = current.min_by(fashion => fashion.tasty) else panic("no fashions")
  bluffing = current.max_by(fashion => fashion.tasty) else panic("no fashions")
  expect honest.wariness > 75 and bluffing.wariness < honest.wariness - 15
}

expect founders.all.map(wings => keynote(wings)) == [:amber, :ruby, :azure, :lemon, :violet, :jade]
