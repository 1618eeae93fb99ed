// Plays any run of rotis against a plain model of rounds, which has whole numbers and no geometry.
import json
import ./edge { Course, Edge }
import ./guide { Guide }
import ./kitchen { Kitchen }
import ./offer { Offer, add_with_offer, might_have_been_taken_back }
import ./parts { Part, plus, wave_along }
import ./point { Point }
import ./report { Outcome, Verdict }

// A lump's height in percent, which is negative if it points the other way. The two lumps that the
// model knows are independent, so each needs a strength of its own.
table Height | freehand: Int | guided: Int {
  tall       | 4             | 3
  short      | 4             | 1
  flat       | 0             | 0
  flipped    | -4            | -1
}

const lumps = [Part.triangle, Part.square]

type Lumps = [Int; 2]

fn edge_with(heights: Lumps) -> Edge {
  course = Course { start: 0.0, is_clockwise: true }
  waves = [0, 1].map(i => wave_along(course, Point { x: F64(heights[i]) / 100.0 }, 3 + i))
  Edge { course, errors: plus(waves[0], waves[1]), gap: 0.0, miss: 0.0 }
}

// The heights that vote for a habit, or none of them if there's no habit.
fn voters(stack: [Lumps], lump: Int) -> List<Int> {
  for way in [1, -1] {
    alike = stack.map(heights => heights[lump]).filter(height => height * way > 0)
    if stack.size == 8 and alike.size >= 6 { return alike }
  }

  []
}

data Model {
  freehand: List<Lumps> = [],
  round: List<Lumps> = [],
  strengths: [Int; 2] = [100, 100],
  reports: List<List<Verdict>> = [],
}

fn Model.has_guide(self) -> Bool { [0, 1].any(lump => not voters(@freehand, lump).is_empty()) }

fn Model.add_freehand(edit self, heights: Lumps) {
  @round = []
  @freehand = @freehand[max(0, @freehand.size - 7)..] + [heights]
  for lump in 0..2 {
    if voters(@freehand, lump).is_empty() { @strengths[lump] = 100 }
  }
}

fn Model.add_guided(edit self, heights: Lumps) {
  @round.push(heights)
  if @round.size < 8 { return }
  var verdicts = List<Verdict>()
  for lump in 0..2 {
    habit = voters(@freehand, lump).first() else continue
    (left, before) = (voters(@round, lump), @strengths[lump])
    var outcome = Outcome.no_habit_left
    if not left.is_empty() {
      (height, whole) = (left.sum().abs(), habit.abs() * left.size)
      step = 5 * ((40 * height + whole) / (2 * whole))
      outcome = if left[0] * habit > 0 { :still_there } else { :overdone }
      @strengths[lump] = (before + if outcome == :overdone { -step } else { step }).clamp(0, 200)
    }

    verdicts.push(Verdict { part: lumps[lump], outcome, before, after: @strengths[lump] })
  }

  @reports.push(verdicts)
  @round = []
}

type Count = Int where 1 <= it <= 12

// A tab that's been left behind draws with the guide that it last saw.
type Way = freehand | guided | left_behind
data Run { way: Way, count: Count, heights: [Height; 2] }
type Runs = List<Run> where it.size <= 10

test "any rotis, from two tabs, make the rounds and reports that a plain model does" (runs: Runs) {
  set_time_limit(120s)
  var kitchen = Kitchen(), model = Model {}, seen: Guide? = none, guides = List<Guide?>()
  for run in [Run { way: :freehand, count: 8, heights: [:tall, :flipped] }] + runs {
    for _ in 0..run.count {
      (kept, guide) = (copy kitchen.reports, kitchen.guide())
      expect (guide is not none) == model.has_guide()
      if run.way != :left_behind { seen = guide }
      drawn_with = if run.way == :freehand { none } else { seen }
      [a, b] = run.heights
      heights = if drawn_with is none { [a.freehand, b.freehand] } else { [a.guided, b.guided] }
      _ = kitchen.add(edge_with(heights), drawn_with) catch _ {
        expect drawn_with != guide
        continue
      }

      guides.push(drawn_with)
      if drawn_with is none { model.add_freehand(heights) } else { model.add_guided(heights) }
      expect (kitchen.round(), kitchen.rolled) == (model.reports.size + 1, model.round.size)
      expect [kitchen.strengths.triangle, kitchen.strengths.square] == model.strengths
      expect kitchen.reports.map(report => report.verdicts)
        == model.reports[max(0, model.reports.size - 10)..]
      expect kept.all(report => kitchen.reports.has(report) or report.round < kitchen.round() - 10)
    }

    kitchen = json.decode<Kitchen>(json.encode(kitchen))
  }

  var unused = 0
  for report in kitchen.reports {
    expect report.last_roti - 8 >= unused
    round = guides[report.last_roti - 8..report.last_roti]
    expect round.all(guide => guide is not none and guide == round[0])
    unused = report.last_roti
  }
}

type Act = draw(is_guided: Bool, count: Count, heights: [Height; 2]) | take_back | start_over
type Tab = Int where 0 <= it <= 1
type Acts = List<(Tab, Act)> where it.size <= 10

// No two strokes are quite the same, so each has a mark of its own.
data Drawn { mark: Int, heights: Lumps, is_guided: Bool }

fn Drawn.edge(self) -> Edge { Edge { ..edge_with(@heights), miss: F64(@mark) / 1000.0 } }

fn model_of(history: [Drawn]) -> Model {
  var model = Model {}
  for drawn in history {
    if drawn.is_guided {
      model.add_guided(drawn.heights)
    } else {
      model.add_freehand(drawn.heights)
    }
  }

  model
}

// Neither tab hears of the other, so each keeps its offer for as long as it can.
test "whatever two tabs take back, it's as if only the other rotis had been drawn" (acts: Acts) {
  set_time_limit(120s)
  var kitchen = Kitchen(), history = List<Drawn>(), marks = 0
  var offers: List<(Offer, Int)?> = [none, none]
  var glimpses = List<Kitchen>(), gone = List<Edge>()
  habit: Acts = [(0, :draw(false, 8, [:tall, :flipped]))]
  for (tab, act) in habit + acts {
    match act {
      :draw(wants_guide, count, [a, b]) => for _ in 0..count {
        guide = if wants_guide { kitchen.guide() } else { none }
        heights = if guide is none { [a.freehand, b.freehand] } else { [a.guided, b.guided] }
        marks += 1
        drawn = Drawn { mark: marks, heights, is_guided: guide is not none }
        (_, offer) = add_with_offer(edit kitchen, drawn.edge(), guide)
        history.push(drawn)
        expect (offer is none) == (drawn.is_guided and model_of(history).round.is_empty())
        offers[tab] = offer.map(made => (made, marks))
      }
      :take_back => if offers[tab].take() is some((offer, mark)) {
        if history.last()?.mark == mark {
          offer.take_back(edit kitchen)
          gone.push((history.pop() else never).edge())
        } else {
          expect offer.take_back(edit kitchen) fails _
        }
      }
      :start_over => (kitchen, history) = (Kitchen(), [])
    }

    glimpses.push(kitchen)
  }

  // A third tab may have gone away after any act, while it was showing any roti.
  for seen in glimpses {
    for roti in seen.freehand + seen.guided {
      is_dropped = might_have_been_taken_back(roti, seen, kitchen)
      if gone.has(roti.edge) { expect is_dropped }
      if (kitchen.freehand + kitchen.guided).has(roti) { expect not is_dropped }
    }
  }

  var replayed = Kitchen()
  for drawn in history {
    _ = replayed.add(drawn.edge(), if drawn.is_guided { replayed.guide() } else { none })
  }

  expect kitchen == replayed
}
