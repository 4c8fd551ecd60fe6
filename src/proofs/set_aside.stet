// Shows that judging an attempt can't unsettle the judgment of that one, or of those before it.
part of set_aside

proof fn earlier_failures_stand(before: Revision, after: Revision, at: Size) {
  require at < before.attempts.size, has_same_results(after, before)
  require every done in 0..at { after.attempts[done] == before.attempts[done] }
  claim every done in 0..=at {
    every test_id: TestId {
      failed_just_before(after.attempts[done], test_id, after)
        == failed_just_before(before.attempts[done], test_id, before)
    }
  }
}

// Each attempt's judgment rests only on own outcomes, and on the judgment of those before it.
proof fn first_attempts_agree(
  count: Size,
  revision: Revision,
  other: Revision,
  threshold: Threshold,
) {
  require count <= revision.attempts.size, has_same_own_results(revision, other)
  require is_judged(revision, threshold), is_judged(other, threshold)
  claim every at in 0..count { sets_same_aside(revision.attempts[at], other.attempts[at]) }
  decreases count

  if count > 0 {
    last = count - 1
    first_attempts_agree(last, revision, other, threshold)

    prove every test_id: TestId {
      failed_just_before(revision.attempts[last], test_id, revision)
        == failed_just_before(other.attempts[last], test_id, other)
    }
  }
}
