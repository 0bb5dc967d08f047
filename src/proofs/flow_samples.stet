// The code after a context moves just the script's samples, and then ends the run.
part of flow

// A series' loop starts at `top`, and comes back there after these samples with `left` more to go.
proof fn through_run(
  job: Job,
  item: Shape,
  samples: [Datum],
  left: Int,
  counter: Int,
  top: Place,
  progress: Progress,
) {
  spec cut = top.skip(1).after_shape(item)
  spec end = Progress { ..progress, piece: progress.piece + samples.size }

  require item.is_well_formed(true) and every sample in samples { valid.fits(item, sample) }
  require job.code().has_loop(counter, top.at, cut.at + 2)
    and job.code().has_shape(item, top.skip(1))
    and job.code().get(cut.at) is some(:cut)
  require left >= 0
    and counter < top.counter
    and progress.moved == 0
    and job.is_ready([], top, cut, progress)
  require progress.piece >= 1 and end.piece <= job.script.samples.size + 1
  require job.script.samples[progress.piece - 1..end.piece - 1]
    == valid.series_samples(item, samples)
  require job.finishes_from(top.at, end.with_counter(counter, left))

  claim job.finishes_from(top.at, progress.with_counter(counter, left + samples.size))

  decreases samples.size

  if samples.size == 0 { return }
  last = samples[samples.size - 1]
  entries = valid.entries(item, last)
  middle = Progress { ..progress, piece: end.piece - 1 }
  entered = middle.with_counter(counter, left)
  after = end.with_counter(counter, left)
  prove job.script.piece(middle.piece) == valid.series_samples(item, samples)[samples.size - 1]
  through_one(job, cut.at + 1, after, top.at, after)
  through_one(job, cut.at, entered.skip(entries.size), cut.at + 1, after)
  prove entered.skip(entries.size) == entered.past(entries, runs_of(item, last), top.skip(1))
  through_shape(job, item, last, true, top.skip(1), entered)
  prove middle.with_counter(counter, left + 1).with_counter(counter, left) == entered
  through_one(job, top.at, middle.with_counter(counter, left + 1), top.at + 1, entered)
  through_run(job, item, samples[..samples.size - 1], left + 1, counter, top, progress)
}

// The progress once the first `done` runs have been moved. Their counters start at `low`.
spec fn after_runs(runs: [Run], done: Int, low: Int, zeros: [Int]) -> Progress {
  require 0 <= done <= runs.size

  Progress {
    counters: counted(zeros, low + done, runs[done..]),
    piece: 1 + samples_in(runs[..done]).size,
    moved: 0,
  }
}

proof fn through_runs(job: Job, runs: [Run], done: Int, start: Place, zeros: [Int]) {
  spec low = start.counter - runs.size
  spec end = start.after_series(items_of(runs), done)

  require 0 <= done <= runs.size
    and low >= 0
    and end.counter <= zeros.size
    and are_zero_from(zeros, 0)
  require are_valid(runs) and valid.are_sample_shapes(items_of(runs))
  require job.code().has_series(items_of(runs), done, low, start)
  require samples_in(runs[..done]).is_prefix_of(job.script.samples)
  require job.finishes_from(end.at, after_runs(runs, done, low, zeros))

  claim job.finishes_from(start.at, after_runs(runs, 0, low, zeros))

  decreases done

  if done == 0 { return }
  last = runs[done - 1]
  counter = low + done - 1
  top = start.after_series(items_of(runs), done - 1)
  before = after_runs(runs, done - 1, low, zeros)
  after = after_runs(runs, done, low, zeros)
  through_one(job, top.at, after, end.at, after)
  prove after
    == Progress { ..before, piece: before.piece + last.samples.size }.with_counter(counter, 0)
  through_run(job, last.item, last.samples, 0, counter, top, before)
  prove before == before.with_counter(counter, last.samples.size)
  through_runs(job, runs, done - 1, start, zeros)
}

// From the `cut` that ends the context, through the `window` over the counters low..high.
proof fn through_window(job: Job, at: Int, low: Int, high: Int, counters: [Int]) {
  spec first = job.script.first
  spec count = job.script.samples.size
  spec before = Progress { counters, piece: 0, moved: job.script.context.size }
  spec after = Progress {
    counters: scripts.narrowed(counters, low, high, first, count),
    piece: 1,
    moved: 0,
  }

  require job.script.direction is :unpack and 0 <= low <= high <= counters.size
  require job.code().get(at) is some(:cut)
    and job.code().has_window(job.script.frame, low, high - low, at + 1)
  require scripts.is_window(first, count, counters[low..high].sum())
    and job.finishes_from(at + 2, after)

  claim job.finishes_from(at, before)

  prove if low == high {
    after.counters == scripts.narrowed(counters, 0, 0, first, count)
  }

  prove every value: Value { job.finishes(before.state(at, value)) } by {
    scripts.step_back(job.script, job.instructions, before.state(at, value))
  }
}

// From the end of the context, which has counted these runs, to the end of the routine.
proof fn through_samples(job: Job, runs: [Run], start: Place, zeros: [Int]) {
  spec script = job.script
  spec low = start.counter - runs.size
  spec end = start.after_samples(script.direction, items_of(runs))
  spec before = Progress {
    counters: counted(zeros, low, runs),
    piece: 0,
    moved: script.context.size,
  }

  require low >= 0 and end.counter <= zeros.size and are_zero_from(zeros, 0)
  require are_valid(runs)
    and valid.are_sample_shapes(items_of(runs))
    and has_window_of(script, samples_in(runs))
  require job.code().has_samples(items_of(runs), low, script.frame, start)

  claim job.finishes_from(start.at, before)

  count = script.samples.size
  moved = if script.direction is :pack {
    runs
  } else {
    clipped(runs, script.first, script.first + count)
  }

  clipping_keeps_the_window(runs, script.first, script.first + count)
  prove items_of(moved) == items_of(runs)
    and are_valid(moved)
    and samples_in(moved) == script.samples
  through_runs(job, moved, moved.size, start.after_cut(script.direction), zeros)
  if script.direction is :unpack {
    narrowing_clips(zeros, low, runs, script.first, count)
    through_window(job, start.at, low, start.counter, before.counters)
  }
}
