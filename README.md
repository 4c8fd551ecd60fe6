# flaky

Reads a folder of test results, and ranks unreliable tests by the build minutes that their reruns
wasted.
