// Keeps a stray, which is a cloud that the viewer takes back, from upsetting the other fashions.
//
// Any cloud may turn out to be a stray while it's young, which is for as long as it can be taken
// back. So each fashion notes its `starters`, the young clouds that helped to start it, and then:
// - a young cloud's fashion takes no earlier butterfly from another (`gives_way_to`);
// - a young cloud doesn't change an older fashion's pattern (`pattern_setters`);
// - a stray's fashion goes with it, unless a like one would start anyway (`withdraw_strays`).
part of fashions

fn young_clouds(valley: Valley) -> List<Int> {
  valley.clouds.map(cloud => cloud.id).filter(id => valley.can_take_back(id))
}

// The young clouds that have a butterfly in the crowd that's starting a fashion.
fn starters_among(crowd: [Butterfly<Body>], young: [Int]) -> List<Int> {
  young.filter(id => crowd.any(one => one.cloud == id))
}

// A cloud that can no longer be taken back needs no more care.
fn Fashion.forget_old_starters(edit self, young: [Int]) { @starters.retain(id => young.has(id)) }

// The later a cloud came, the higher its id, so a fashion with no starters counts as the earliest.
fn Fashion.latest_starter(self) -> Int { @starters.max() else wild_cloud }

// Whether this fashion leaves a butterfly of this cloud to its rival, even if it's the closer in
// pattern. It does if it owes its start to a cloud that came after both of them.
fn Fashion.gives_way_to(self, rival: Fashion, cloud: Int) -> Bool {
  @latest_starter() > max(cloud, rival.latest_starter())
}

// The wearers that have a say in a fashion's pattern. A young cloud has none in a fashion that it
// only joined, or it could lead that away from its own wearers.
fn Fashion.pattern_setters(
  self,
  wearers: [Butterfly<Body>],
  young: [Int],
) -> List<Butterfly<Body>> {
  wearers.filter(one => @starters.has(one.cloud) or not young.has(one.cloud))
}

// Call this as soon as a cloud is taken back.
pub fn Fashions.withdraw_strays(edit self, valley: Valley) {
  @end_or_hand_on_orphans(valley)
  @review_twice(valley)
}

// A fashion that a stray helped to start is an orphan. It ends, unless a like one would start in
// its absence, and then it carries on as that heir.
fn Fashions.end_or_hand_on_orphans(edit self, valley: Valley) {
  orphans = @current
    .filter(fashion => fashion.starters.any(id => valley.taken_back.has(id)))
    .map(fashion => fashion.id)
  if orphans.is_empty() { return }

  heirs = @would_start_without(orphans, valley)
  @keep_only(
    fashion => not orphans.has(fashion.id)
      or heirs.any(heir => look_alike(heir.wings, fashion.wings))
  )
  for edit fashion in @current {
    if not orphans.has(fashion.id) { continue }
    heir = heirs.min_by(heir => difference(heir.wings, fashion.wings)) else continue
    (fashion.wings, fashion.starters) = (heir.wings, heir.starters)
  }
}

// The fashions that would start now, if those with these ids had never been.
fn Fashions.would_start_without(self, ids: [Int], valley: Valley) -> List<Fashion> {
  var trial = copy self
  trial.current.retain(fashion => not ids.has(fashion.id))
  trial.review_twice(valley)
  trial.current.filter(fashion => fashion.id >= @next_id)
}
