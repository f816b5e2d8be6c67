// The proof that a bird uses an id only to keep its eye on a butterfly.
part of bird

// These show the same wings in the same places, under any other ids that tell them apart as well.
spec fn is_renumbering(sightings: [Sighting], renumbered: [Sighting]) -> Bool {
  sightings.size == renumbered.size and every index, seen in sightings {
    seen.wings == renumbered[index].wings
      and identical(seen.at, renumbered[index].at)
      and every other in 0..sightings.size {
        (seen.id == sightings[other].id) == (renumbered[index].id == renumbered[other].id)
      }
  }
}

// The birds differ in nothing but the id by which each knows the same prey.
spec fn are_twins(bird: Bird, twin: Bird, sightings: [Sighting], renumbered: [Sighting]) -> Bool {
  identical(twin, Bird { ..bird, activity: twin.activity })
    and if bird.activity is :chasing(prey, ticks) and twin.activity is :chasing(alias, twin_ticks) {
      ticks == twin_ticks
        and sightings.size == renumbered.size
        and every index, seen in sightings { (seen.id == prey) == (renumbered[index].id == alias) }
    } else {
      identical(bird.activity, twin.activity)
    }
}

// Ids run in blocks of one taste, so a bird must read nothing into them. This is only here to be
// proved: twins who are shown different ids snap at the same moment, and are still twins afterward.
pub fn ids_are_ignored(
  take bird: Bird,
  take twin: Bird,
  sightings: [Sighting],
  renumbered: [Sighting],
  time: Time,
  edit dice: Dice,
) -> ProofOnly<Bool> {
  proved require is_renumbering(sightings, renumbered)
  proved require are_twins(bird, twin, sightings, renumbered)
  claim result

  var twin_dice = copy dice
  snapped = bird.step(sightings, time, edit dice)
  twin_snapped = twin.step(renumbered, time, edit twin_dice)
  proof_only(
    are_twins(bird, twin, sightings, renumbered)
      and (snapped is none) == (twin_snapped is none)
      and identical(dice, twin_dice)
  )
}
