// Shows that judging an attempt can't unsettle the judgment of that one, or of those before it.
part of evidence

proof fn earlier_failures_stand(before: Revision, after: Revision, at: Size) {
  require at < before.attempts.size, has_same_results(after, before)
  require every done in 0..at { after.attempts[done] == before.attempts[done] }
  claim every done in 0..=at {
    every test_id: TestId {
      failed_just_before(after.attempts[done], test_id, after)
        == failed_just_before(before.attempts[done], test_id, before)
    }
  } by {
    only_neighbor_counts(before, done, test_id)
    only_neighbor_counts(after, done, test_id)
  }
}

proof fn only_neighbor_counts(revision: Revision, at: Size, test_id: TestId) {
  require at < revision.attempts.size
  claim failed_just_before(revision.attempts[at], test_id, revision)
    == (at > 0
      and is_retried_by(revision.attempts[at - 1], revision.attempts[at])
      and attempt_shows(revision.attempts[at - 1], test_id, :failed))
}
