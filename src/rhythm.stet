// Scores how a design feels to walk. A step is the move from one stop to the next, counted in
// rings, and is positive toward the center.
import ./designs { Design }

const max_sway = 40
const max_variety = 30
const max_echo = 30

type Sway = Int where 0 <= it <= max_sway
type Variety = Int where 0 <= it <= max_variety
type Echo = Int where 0 <= it <= max_echo

pub data Rhythm { sway: Sway, variety: Variety, echo: Echo }

// Returns a score from 0 to 100.
pub fn Rhythm.total(self) -> Int { @sway + @variety + @echo }

pub fn of(design: Design) -> Rhythm {
  claim never panics

  steps = design.steps()
  Rhythm { sway: sway(steps), variety: variety(steps), echo: echo(steps) }
}

// Rewards swinging in and out. Each run of three steps in one direction costs its share.
fn sway(steps: [Int]) -> Sway {
  runs = steps.size - 2
  if runs == 0 { return 0 }  // A single ring has nowhere to swing to.

  var swinging = 0
  for first in 0..runs {
    run = steps[first..first + 3]
    if run.any(step => step > 0) and run.any(step => step < 0) { swinging += 1 }
  }

  max_sway * swinging / runs
}

// Rewards an even mix of steps to the next ring and steps that go further.
fn variety(steps: [Int]) -> Variety {
  short = steps.count(step => step.abs() == 1)
  max_variety * min(short, steps.size - short) / (steps.size / 2)
}

// Rewards a phrase that comes again. It tries each length of phrase up to half the walk, and scores
// the one for which the largest share of steps repeat the phrase before.
fn echo(steps: [Int]) -> Echo {
  var best = 0
  for phrase in 1..=steps.size / 2 {
    var repeated = 0
    for at in phrase..steps.size {
      if steps[at] == steps[at - phrase] { repeated += 1 }
    }

    best = max(best, max_echo * repeated / (steps.size - phrase))
  }

  best
}
