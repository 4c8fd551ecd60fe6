// Shows that judging an attempt can't unsettle the judgment of that one, or of those before it.
part of evidence

proof fn earlier_failures_stand(before: Revision, after: Revision, at: Size) {
  require at < before.attempts.size, has_same_results(after, before)
  require every done in 0..at { after.attempts[done] == before.attempts[done] }
  claim every done in 0..=at {
    every test_id: TestId {
      failed_just_before(after.attempts[done], test_id, after)
        == failed_just_before(before.attempts[done], test_id, before)
    }
  }
}
