// How the survey undoes a stray, which is a cloud that the viewer takes back.
part of survey

// How things stood just before this cloud's release. `strays_before` is how many other clouds had
// been taken back by then.
data Snapshot { cloud: Int, strays_before: Size, fashions: Fashions, patchwork: Patchwork }

type WayBack = restore(Snapshot) | restore_and_review(Snapshot) | review

fn Survey.way_back(self, valley: Valley) -> WayBack {
  // Once time has passed, the fashions can only be worked out from the butterflies that are left.
  snapshot = @snapshot else return :review

  // The stray isn't the latest cloud, so the snapshot has it too.
  if not valley.taken_back.has(snapshot.cloud) { return :review }

  // Another stray went after the snapshot was taken, and is still in it.
  if valley.taken_back.size != snapshot.strays_before + 1 { return :restore_and_review(snapshot) }

  // Nothing else has changed, and even a review could move the fashions on.
  :restore(snapshot)
}

// Call this as soon as a cloud is taken back.
pub fn Survey.notice_take_back(edit self, valley: Valley) {
  claim if old @snapshot is some(snapshot)
      and valley.taken_back.has(snapshot.cloud)
      and valley.taken_back.size == snapshot.strays_before + 1 {
    identical(@fashions, snapshot.fashions) and identical(@patchwork, snapshot.patchwork)
  }

  claim identical(@chronicle, old @chronicle)

  @stories.forget_taken_back(valley)
  match take @way_back(valley) {
    :restore(snapshot) => @restore(snapshot)
    :restore_and_review(snapshot) => {
      @restore(snapshot)
      @review_without_strays(valley)
    }
    :review => @review_without_strays(valley)
  }
}

fn Survey.restore(edit self, take snapshot: Snapshot) {
  (@fashions, @patchwork) = (snapshot.fashions, snapshot.patchwork)
  @snapshot = none
}

fn Survey.review_without_strays(edit self, valley: Valley) {
  @change_fashions((edit changing) => changing.withdraw_strays(valley))
}
