// Makes up results, as the slow model's lines.
import random
import ./slow_model { Day, Line, Outcome, Run, is_same_run, is_set_aside }

// Few values, so that generated runs often share a revision, a build or a machine.
pub type Bit = Int where 0 <= it <= 1
type Number = Int where 1 <= it <= 3

pub data DrawnRun {
  revision: Bit,
  build: Bit,
  attempt: Number,
  machine: Bit,
  outcomes: [Outcome?; 4],
  days: [Day; 4],  // When each test started. They often tie, and needn't follow the attempts.
}

// Recovery takes a long streak, which drawn runs never reach. A calm day adds this many runs in
// which nothing fails, each on a revision of its own.
type RunCount = Int where 0 <= it <= 30
pub data CalmDay { day: Day, run_count: RunCount, is_skipped: [Bool; 4] }
pub type CalmDays = List<CalmDay> where it.size <= 3

fn runs_of(drawn: [DrawnRun], calm_days: [CalmDay]) -> List<Run> {
  var runs = drawn.map(run => {
    Run {
      revision: run.revision,
      build: run.build,
      attempt: run.attempt,
      machine: run.machine,
      outcomes: run.outcomes,
      days: run.days,
    }
  })

  for calm in calm_days {
    var outcomes: [Outcome?; 4] = [:passed; 4]
    for number, is_skipped in calm.is_skipped {
      if is_skipped { outcomes[number] = :skipped }
    }

    for _ in 0..calm.run_count {
      runs.push(Run {
        revision: 2 + runs.size,
        build: 0,
        attempt: 1,
        machine: 0,
        outcomes,
        days: [calm.day; 4],
      })
    }
  }

  runs
}

// The program refuses two results for one test in one run, so only a run's first drawing is used.
// Every duration is a multiple of 12 seconds, which up to four groups can share evenly.
pub fn lines_of(drawn_runs: [DrawnRun], calm_days: [CalmDay] = []) -> List<Line> {
  var runs = List<Run>(), lines = List<Line>()
  for run in runs_of(drawn_runs, calm_days) {
    if not runs.any(other => is_same_run(run, other)) { runs.push(run) }
  }

  for run in runs {
    is_kept = not is_set_aside(run, runs)
    for number, drawn in run.outcomes {
      outcome = drawn else continue
      seconds = 12 * (lines.size + 1)
      day = run.days[number]
      lines.push(Line { run, is_kept, test_name: "t{number}", outcome, seconds, day })
    }
  }

  lines
}

// Drawn lists are mostly too short for several machines to fail, or for a group to half recover.
pub fn busy_lines(edit rng: random.Rng) -> List<Line> {
  var runs = List<DrawnRun>(), calm_days = List<CalmDay>()
  weighted: [Outcome?; 6] = [:passed, :passed, :failed, :failed, :skipped, none]
  for _ in 0..4 + rng.below(20) {
    var outcomes: [Outcome?; 4] = [none; 4], days: [Day; 4] = [1; 4]
    for edit outcome in outcomes { outcome = weighted[rng.below(6)] }
    for edit day in days { day = 1 + rng.below(6) }
    runs.push(DrawnRun {
      revision: rng.below(2),
      build: rng.below(2),
      attempt: 1 + rng.below(3),
      machine: rng.below(2),
      outcomes,
      days,
    })
  }

  for _ in 0..rng.below(3) {
    var is_skipped = [false; 4]
    is_skipped[rng.below(4)] = true
    calm_days.push(CalmDay { day: 1 + rng.below(9), run_count: 15 + rng.below(16), is_skipped })
  }

  lines_of(runs, calm_days)
}

// Other drawn runs hardly ever fail just what the attempt before them did.
pub fn retried_lines(edit rng: random.Rng) -> List<Line> {
  var runs = List<DrawnRun>()
  for build in 0..=1 {
    var outcomes: [Outcome?; 4] = [:failed; 4]
    for attempt in 1..=3 {
      for edit outcome in outcomes {
        is_run = outcome == :failed or rng.below(4) == 0
        outcome = if not is_run {
          none
        } else if rng.below(9) < attempt * attempt {
          :passed
        } else {
          :failed
        }
      }

      // Two shards are each too small to be set aside, and the whole suite isn't.
      whole = DrawnRun { revision: 0, build, attempt, machine: 0, outcomes, days: [attempt; 4] }
      if rng.below(2) == 0 {
        runs.push(whole)
      } else {
        runs.push(DrawnRun { ..whole, outcomes: [outcomes[0], outcomes[1], none, none] })
        runs.push(DrawnRun {
          ..whole,
          machine: 1,
          outcomes: [none, none, outcomes[2], outcomes[3]],
        })
      }
    }
  }

  lines_of(runs)
}

// Busy results, whose runs mostly cross any date, and retries, whose attempts are a day apart.
pub fn varied_lines(edit rng: random.Rng) -> List<Line> {
  plain = if rng.below(3) == 0 { retried_lines(edit rng) } else { busy_lines(edit rng) }
  if rng.below(2) == 0 { plain } else { with_extra_tries(plain, edit rng) }
}

// Gives some of the results extra tries, whatever their outcomes.
pub fn with_extra_tries(lines: [Line], edit rng: random.Rng) -> List<Line> {
  var all = copy lines
  rarity = 2 + rng.below(12)
  for line in lines {
    while rng.below(rarity) == 0 {
      seconds = if rng.below(2) == 0 { line.seconds } else { 12 * rng.below(9) }
      all.push(Line { ..line, outcome: :failed, seconds, is_extra: true })
    }
  }

  all
}

// Spreads out each build's later attempts, by gaps of its own.
pub fn renumbered(lines: [Line], edit rng: random.Rng) -> List<Line> {
  var gaps = Map<(Int, Int), List<Int>>(), spread = copy lines
  for edit line in spread {
    edit build_gaps = gaps.get_or_insert((line.run.revision, line.run.build), [])
    while build_gaps.size < line.run.attempt - 1 { build_gaps.push(rng.below(3) * rng.below(1000)) }
    line.run.attempt += build_gaps[..line.run.attempt - 1].sum()
  }

  spread
}
