// The five faults of a roti, each baked as its own bread.
import ../example { example_fit }
import ../game
import ../paint/bread { Loaf }
import ../paint/recipes { bread_for }
import ../rules/edge { rim_of }
import ../rules/parts { Part, Parts, scaled, split }
import ../rules/score { costs_of, score_of }
import ../serving
import ../words { describe_part, meaning_of, name_of }
import ./painting { Painting }

const exaggeration = 5.0

// Past this much, a fault would stop looking like its name, or slide off its griddle.
table tallest(part: Part) -> F64 {
  :oval     => 0.2
  :triangle => 0.15
  :square   => 0.1
  :spiral   => 0.2
  :tremor   => 0.12
}

fn loaf_of(parts: Parts, part: Part) -> Loaf {
  errors = parts.errors_of(part)
  peak = errors.map(error => error.abs()).max() else 0.0
  factor = (tallest(part) / peak).clamp(1.0, exaggeration)
  Loaf {
    bread: bread_for(part),
    rim: rim_of(parts.course, scaled(errors, factor)),
    seed: Int(part),
  }
}

live example = split(example_fit().edge)

live costs: List<Int>? = match (serving.served, serving.parts) {
  (some(dish), some(parts)) => costs_of(parts, score_of(dish.edge()))
  else => none
}

live costliest: Part? = @costs.map(costs => Part.all.max_by(part => costs[Int(part)]) else :oval)

live diagnosed = if serving.spotlight is none { @costliest } else { serving.spotlight }

pub view Breads() {
  <section aria-label="The five faults">
    <div class="breads">
      for part in Part.all {
        <BreadCard part={part} cost={@costs.map(costs => costs[Int(part)])}/>
      }
    </div>
    <p class="diagnosis">
      match (serving.served, serving.parts, @diagnosed) {
        (some(dish), some(parts), some(part)) => <span>
          <b>"{name_of(part)}: "</b> "{describe_part(parts, part, dish.edge().gap)}."
        </span>
        else => <span>"These are samples, until you roll your own."</span>
      }
      <small>"Faults are shown up to five times as large. Press one to see it on the board."</small>
    </p>
  </section>
}

view BreadCard(part: Part, cost: Int?) {
  <button
    class="bread plain"
    class.costliest={@costliest == part and cost != 0}
    aria-pressed={serving.spotlight == part}
    on.click={game.toggle_spotlight(part)}
  >
    <Painting
      picture={:griddle(loaf_of(serving.parts else @example, part))}
      pixels={280}
      aria-hidden="true"
    />
    <b>{name_of(part)}</b>
    <i>{bread_for(part).title}</i>
    <span class="cost">
      match cost {
        none => "{meaning_of(part)}"
        some(0) => "no cost"
        some(points) => "−{points.with_noun("point", "points")}"
      }
    </span>
  </button>
}
