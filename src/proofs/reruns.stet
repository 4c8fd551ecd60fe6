// Carries the verdicts on the tests that failed in an attempt over to the definitions' terms.
part of reruns

proof fn verdicts_agree(
  recent: [TestId],
  failed: [TestId],
  evidence: Evidence,
  defined: DefinedRerun,
) {
  require evidence.is_of(defined.revision), not recent.is_empty()
  require every test_id: TestId {
    recent.has(test_id) == defined.follows_recent_failure_of(test_id)
  }

  require every test_id: TestId { failed.has(test_id) == defined.follows_failure_of(test_id) }
  claim defined.follows_recent_failure_of(recent[0])
  claim failed.any(test_id => evidence.verdict(test_id) == :broken)
    == defined.follows(has_passed: false, has_failed: true)
  claim failed.any(test_id => evidence.verdict(test_id) == :passing)
    == defined.follows(has_passed: true, has_failed: false)
}
