import random

type Step = put(u8) | release(u8)

test "runs keep their bytes as others come and go, and no page is lost" (steps: List<Step>) {
  var pages = Pages.new(10 * page_size + 63), runs = List<(Run, List<u8>)>(), rng = random.new(1)
  for step in steps {
    match step {
      :put(size) => if pages_for(size) <= pages.free {
        contents = rng.bytes(size)
        runs.push((pages.put(contents), contents))
      }
      :release(pick) => if not runs.is_empty() {
        pages.release(runs.remove(Int(pick) % runs.size).0)
      }
    }

    expect pages.free == 10 - runs.sum(((_, contents)) => (contents.size + 63) / 64)
    for (run, contents) in runs {
      from = rng.between(0, run.size)
      to = rng.between(from, run.size)
      expect pages.read(run, 0, run.size) == contents
      expect pages.read(run, from, to) == contents[from..to]
    }
  }

  for (run, _) in runs { pages.release(run) }
  everything = rng.bytes(10 * page_size)
  run = pages.put(everything)
  expect pages.read(run, 0, run.size) == everything and pages.free == 0
}
