// How much each bird fears one pattern.
import shading { Vec2 }
import ../life/valley { Valley }
import ../rules/mind { percent }
import ../rules/wings { Wings }

pub data Fear { nest: Vec2, percent: Int }

// They're in the birds' own order.
pub fn of_pattern(valley: Valley, wings: Wings) -> List<Fear> {
  claim result.size == valley.birds.size
  claim every index, bird in valley.birds {
    identical(result[index].nest, bird.nest) and result[index].percent == bird.mind.risk(wings) / 10
  }

  // Until a bird has eaten something bitter, it fears no pattern.
  claim every index, bird in valley.birds {
    if bird.mind.meals.all(meal => meal.taste == :tasty) { result[index].percent == 0 }
  }

  valley.birds.map(bird => Fear { nest: bird.nest, percent: percent(bird.mind.risk(wings)) })
}
