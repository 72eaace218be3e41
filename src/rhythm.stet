// Scores how a design feels to walk. A step is the move from one stop to the next, counted in
// rings, and is positive toward the center.
import ./designs { Design }

const max_sway = 40
const max_variety = 30
const max_echo = 30

type Sway = Int where 0 <= it <= max_sway
type Variety = Int where 0 <= it <= max_variety
type Echo = Int where 0 <= it <= max_echo

pub data Rhythm { sway: Sway, variety: Variety, echo: Echo }

// Returns a score from 0 to 100.
pub fn Rhythm.total(self) -> Int {
  claim result == @sway + @variety + @echo and 0 <= result <= 100

  @sway + @variety + @echo
}

// Counts the runs of three steps that go both in and out.
spec fn swinging_runs(steps: [Int]) -> Int {
  range_list(0, steps.size - 2).count(at => {
    (a, b, c) = (steps.get(at) else 0, steps.get(at + 1) else 0, steps.get(at + 2) else 0)
    min(a, min(b, c)) < 0 < max(a, max(b, c))
  })
}

// Counts the steps before `end` that are the same as the one a phrase earlier.
spec fn repeats(steps: [Int], phrase: Int, end: Int) -> Int {
  range_list(phrase, end).count(at => steps.get(at) == steps.get(at - phrase))
}

spec fn is_sway_of(steps: [Int], score: Int) -> Bool {
  runs = steps.size - 2
  score == if runs > 0 { 40 * swinging_runs(steps) / runs } else { 0 }
}

spec fn is_variety_of(steps: [Int], score: Int) -> Bool {
  short = steps.count(step => step == 1 or step == -1)
  steps.size >= 2 and score == 30 * min(short, steps.size - short) / (steps.size / 2)
}

spec fn phrase_score(steps: [Int], phrase: Int) -> Int {
  if phrase < steps.size {
    30 * repeats(steps, phrase, steps.size) / (steps.size - phrase)
  } else {
    0
  }
}

spec fn is_echo_of(steps: [Int], score: Int) -> Bool {
  (every phrase in 1..=steps.size / 2 { phrase_score(steps, phrase) <= score })
    and any phrase in 1..=steps.size / 2 { phrase_score(steps, phrase) == score }
}

pub fn of(design: Design) -> Rhythm {
  claim never panics
  claim is_sway_of(design.steps(), result.sway)
  claim is_variety_of(design.steps(), result.variety)
  claim is_echo_of(design.steps(), result.echo)

  steps = design.steps()
  Rhythm { sway: sway(steps), variety: variety(steps), echo: echo(steps) }
}

// Rewards swinging in and out. Each run of three steps in one direction costs its share.
fn sway(steps: [Int]) -> Sway {
  claim is_sway_of(steps, result)

  runs = steps.size - 2
  if runs == 0 { return 0 }  // A single ring has nowhere to swing to.

  var swinging = 0
  for first in 0..runs {
    run = steps[first..first + 3]
    if run.any(step => step > 0) and run.any(step => step < 0) { swinging += 1 }
  }

  max_sway * swinging / runs
}

// Rewards an even mix of steps to the next ring and steps that go further.
fn variety(steps: [Int]) -> Variety {
  short = steps.count(step => step.abs() == 1)
  max_variety * min(short, steps.size - short) / (steps.size / 2)
}

// Rewards a phrase that comes again. It tries each length of phrase up to half the walk, and scores
// the one for which the largest share of steps repeat the phrase before.
fn echo(steps: [Int]) -> Echo {
  claim if steps.size >= 2 { is_echo_of(steps, result) }

  var best = 0
  for phrase in 1..=steps.size / 2 {
    invariant every shorter in 1..phrase { phrase_score(steps, shorter) <= best }
    invariant if phrase == 1 {
      best == 0
    } else {
      any shorter in 1..phrase { phrase_score(steps, shorter) == best }
    }

    var repeated = 0
    for at in phrase..steps.size {
      invariant repeated == repeats(steps, phrase, at)

      if steps[at] == steps[at - phrase] { repeated += 1 }
    }

    best = max(best, max_echo * repeated / (steps.size - phrase))
  }

  best
}
