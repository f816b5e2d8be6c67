// The proof that a taste can't reach a bird by some other way than a bite.
part of hunt

// This is only here to be proved. Whatever a bird remembers, and whatever the butterflies taste
// like, it flies the same way in its turn and bites the same wings. All that can differ is the
// taste that it learns from that bite.
pub fn a_turn_ignores_taste(
  take bird: Bird,
  take population: Population<Body>,
  take reflavored: Population<Body>,
  sightings: [Sighting],
  time: Time,
  edit dice: Dice,
) -> ProofOnly<Bool> {
  proved require differ_only_in_taste(population, reflavored)
  proved require population.next_id == reflavored.next_id
  proved require are_true(sightings, population) and acts_on_its_judgment(bird, population)
  claim result

  var twin = copy bird, twin_dice = copy dice
  bite = take_turn(edit bird, edit population, sightings, time, edit dice)
  twin_bite = take_turn(edit twin, edit reflavored, sightings, time, edit twin_dice)
  proof_only(
    bird.flies_as(twin)
      and identical(dice, twin_dice)
      and bite?.meal.wings == twin_bite?.meal.wings
      and (bite is not none or identical(bird.mind, twin.mind))
  )
}
