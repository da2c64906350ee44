#!/bin/sh
# A record is plain data. This saves one in a file, and carries its search on in another process.
. test/helpers/new_project.sh

cat > src/main.stet <<'END'
import bytes { Bytes }
import io
import local/linkage
import random

data Saved is Bytes { record: linkage.Record<Bool, F64> }

// Infinity rules some candidates out, and has to survive being saved.
fn score(switches: [Bool]) -> F64 {
  if switches[0] and not switches[1] { return -F64.infinity() }
  F64(switches.chunks(5).map(block => (9 - block.count(is_on => is_on)) % 5).sum())
}

fn main() {
  [file, number] = Env.args() else panic("give a file and a budget")
  budget = number.to_int() else panic("the budget is a number")
  var saved = Saved { record: linkage.Record {} }
  if io.exists("{file}") {
    saved = bytes.try_decode<Saved>(io.read("{file}")) else panic("the file is damaged")
  }

  allowed: List<List<Bool>> = List.filled(50, [false, true])
  var rng = random.new(1)
  _ = linkage.maximize_recorded(allowed, budget, edit rng, score, edit saved.record)
  io.save("{file}", bytes.encode(saved))
  Console.print("{saved.record.entries.size}")
}
END

stet needs src/main.stet --fix
stet check --fix
stet prove
stet build src/main.stet --dev -o search
test "$(./search parts 700) $(./search parts 1300) $(./search whole 2000)" = "700 2000 2000"
cmp parts whole
