import shading { vec2 }
import ../life/founders

test "when the nicknames come round again, a newcomer doesn't take one that's in use" {
  var valley = Valley(1), fashions = Fashions { ..Fashions(valley), next_id: nicknames.size }
  expect valley.release(:bitter, Wings.plain(:ruby), vec2(50, 50))
  fashions.review(valley)
  expect fashions.current[0].name() == "Ruby heralds"
  expect fashions.current[6].name() == "Ruby pipers"
}

expect founders.all.map(wings => keynote(wings)) == [:amber, :ruby, :azure, :lemon, :violet, :jade]
