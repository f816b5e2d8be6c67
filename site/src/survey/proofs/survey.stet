// The proof that a cloud which is taken straight back leaves no trace on the fashions.
part of survey

// This is only here to be proved. Releasing any cloud and taking it straight back changes nothing
// about the fashions, their patches or what the news has noted of them.
pub fn a_stray_leaves_no_trace(
  take survey: Survey,
  take valley: Valley,
  taste: Taste,
  wings: Wings,
  at: Vec2,
) -> ProofOnly<Bool> {
  claim result

  before = copy survey
  if valley.release(taste, wings, at) {
    survey.notice_release(valley)
    stray = valley.latest_cloud_id()
    prove valley.population.butterflies[valley.population.butterflies.size - 1].cloud == stray
    prove valley.can_take_back(stray)
    spec earlier = valley.taken_back.size
    _ = valley.take_back(stray)
    prove valley.taken_back.size == earlier + 1
    survey.notice_take_back(valley)
  }

  proof_only(
    identical(survey.fashions, before.fashions)
      and identical(survey.patchwork, before.patchwork)
      and identical(survey.chronicle, before.chronicle)
  )
}
