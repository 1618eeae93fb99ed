import ./attempt { Attempt }
import ./hand { Hand, Wave, wavy }

fn verdicts_by(guided: Hand, freehand: Hand, strengths: Strengths) -> List<Verdict> {
  verdicts_on(Attempt.by(guided.finely()).stack(), Attempt.by(freehand.finely()).stack(), strengths)
}

fn verdict_for(freehand: Hand, guided: Hand, before: Strength = 100) -> (Outcome, Int) {
  strengths = Strengths { oval: before, triangle: before, square: before, spiral: before }
  [verdict] = verdicts_by(guided, freehand, strengths) else panic("one habit")
  expect verdict.before == before
  (verdict.outcome, verdict.after)
}

test "lumps are still there, or overdone, within 22.5, 15 and 11 degrees, and no farther" {
  (crests, within) = each((2, 22.5), (3, 15.0), (4, 11.25))
  (toward, side) = (each(0.0, 50.0, 90.0), each(1.0, -1.0))
  opposite = 180.0 / F64(crests)
  for (turn, outcome, after) in [
    (within, Outcome.still_there, 150),
    (within + 0.5, Outcome.turned, 100),
    (opposite - within - 0.5, Outcome.turned, 100),
    (opposite - within, Outcome.overdone, 50),
  ] {
    guided = wavy(crests, 0.03, toward: toward + side * turn)
    expect verdict_for(wavy(crests, 0.06, toward: toward), guided) == (outcome, after)
  }
}

test "a spiral is still there if it winds the same way, and overdone if it winds the other" {
  (way, sweep) = (each(1.0, -1.0), each(360.0, -360.0))
  freehand = Hand { drift: 0.1 * way }
  expect verdict_for(freehand, Hand { drift: 0.04 * way, sweep }) == (:still_there, 140)
  expect verdict_for(freehand, Hand { drift: -0.04 * way, sweep }) == (:overdone, 60)
  expect verdict_for(freehand, Hand { drift: 0.02 * way, sweep }) == (:no_habit_left, 100)
}

test "a spiral takes seven votes to be a habit in a round" {
  (count, outcome) = each((7, Outcome.still_there), (6, Outcome.no_habit_left))
  spirals = Attempt.by(Hand { drift: 0.1 }.finely()).stack()
  round = spirals[..count] + Attempt.by(Hand {}.finely()).stack()[count..]
  expect verdicts_on(round, spirals, Strengths {}).map(verdict => verdict.outcome) == [outcome]
}

test "a strength's step is to the nearest 5, and a half goes up" {
  crests = each(2, 3, 4)
  (height, step) = each((0.0298, 35), (0.03, 40), (0.01, 15), (0.05, 65), (0.07, 90), (0.0338, 40))
  freehand = wavy(crests, 0.08)
  expect verdict_for(freehand, wavy(crests, height)) == (:still_there, 100 + step)
  expect verdict_for(freehand, wavy(crests, -height)) == (:overdone, 100 - step)
}

test "strengths stop at 0% and 200%, however large the step" {
  expect verdict_for(wavy(3, 0.01), wavy(3, 0.15), before: each(0, 200)) == (:still_there, 200)
  expect verdict_for(wavy(3, 0.01), wavy(3, -0.15), before: each(0, 200)) == (:overdone, 0)
}

test "each freehand habit has its own verdict and strength, and a new fault has none" {
  freehand = Hand { ..wavy(2, 0.08), drift: 0.1 }
  guided = Hand { waves: [Wave { crests: 2, height: -0.02 }, Wave { crests: 3, height: 0.05 }] }
  expect verdicts_by(guided, freehand, Strengths { oval: 120, spiral: 35 }) == [
    Verdict { part: :oval, outcome: :overdone, before: 120, after: 95 },
    Verdict { part: :spiral, outcome: :no_habit_left, before: 35, after: 35 },
  ]
}
