// Tunes a pipeline of four stages, each of which has a format, a codec and a way to batch. A stage
// is fastest with one combination of the three, but any part of that without the rest slows it
// down.
import linkage
import random

const stages: List<Text> = ["read", "join", "sort", "write"]
const settings: List<Text> = ["format", "codec", "batch"]

// Position 3 * stage + setting is that setting of that stage. The search isn't told so.
fn name_of(position: Int) -> Text { "{stages[position / 3]}.{settings[position % 3]}" }

fn seconds_taken(choices: [Text]) -> F64 {
  var seconds = 0.0
  for stage in choices.chunks(3) {
    tuned = Int(stage[0] == "columns") + Int(stage[1] == "zstd") + Int(stage[2] == "large")
    untouched = Int(stage[0] == "csv") + Int(stage[1] == "raw") + Int(stage[2] == "single")
    seconds += if tuned == 3 { 1.0 } else { 4.0 - 0.5 * F64(untouched) }
  }

  seconds
}

fn main() {
  stage: List<List<Text>> = [
    ["csv", "json", "columns"],
    ["raw", "gzip", "lz4", "zstd"],
    ["single", "small", "large"],
  ]

  var rng = random.new(1)
  outcome = linkage.minimize(stage.repeat(stages.size), 5_000, edit rng, seconds_taken)

  Console.print("{outcome.score} seconds, after {outcome.evaluations} evaluations")
  for group in outcome.groups {
    Console.print(group.map(position => "{name_of(position)}={outcome.best[position]}").join(" "))
  }
}
