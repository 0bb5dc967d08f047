// A lemma for each of the few instructions that the compiler writes together.
part of flow

spec data Progress { counters: List<Int>, piece: Int, moved: Int }

spec fn Progress.state(self, at: Int, value: Value) -> State {
  State { at, value, counters: @counters, piece: @piece, moved: @moved }
}

spec fn Progress.skip(self, entries: Int) -> Progress {
  Progress { ..self, moved: @moved + entries }
}

spec fn Progress.with_counter(self, counter: Int, count: Int) -> Progress {
  require 0 <= counter < @counters.size

  Progress { ..self, counters: @counters.with_item_at(counter, count) }
}

// A routine's instructions, and the script that they have to follow.
spec data Job { script: Script, instructions: List<Instruction> }

spec fn Job.code(self) -> Code {
  Code { direction: @script.direction, instructions: @instructions }
}

// Whether the run finishes from this address, whatever the last value was.
spec fn Job.finishes_from(self, at: Int, progress: Progress) -> Bool {
  opaque
  every value: Value { @finishes(progress.state(at, value)) }
}

spec fn Job.finishes(self, state: State) -> Bool { @script.finishes(@instructions, state) }

// Whether these entries come next in the script.
spec fn Job.has_next(self, progress: Progress, entries: [Entry]) -> Bool {
  piece = @script.piece(progress.piece)
  0 <= progress.moved <= piece.size - entries.size
    and piece[progress.moved..progress.moved + entries.size] == entries
}

spec fn Job.transfers(self, entry: Entry, at: Int, progress: Progress) -> Bool {
  @code().has_transfer(entry.scale, entry.change, at)
    and @has_next(progress, [entry])
    and entry.scale.allows(entry.value)
}

proof fn both_are_next(job: Job, progress: Progress, front: [Entry], back: [Entry]) {
  require job.has_next(progress, front + back)
  claim job.has_next(progress, front) and job.has_next(progress.skip(front.size), back)
}

proof fn through_transfer(job: Job, entry: Entry, at: Int, progress: Progress) {
  require job.transfers(entry, at, progress)
    and job.finishes(progress.skip(1).state(at + 3, entry.value))
  claim job.finishes_from(at, progress)

  is_packing = job.script.direction is :pack
  third = State {
    ..progress.state(at + 2, entry.value),
    due: if is_packing { :put } else { :store },
  }

  prove every value: Value { job.finishes(progress.state(at, value)) } by {
    second = if is_packing {
      State { ..third, at: at + 1, due: :encode }
    } else {
      State { ..third, at: at + 1, value, due: :decode }
    }

    scripts.step_back(job.script, job.instructions, second)
    scripts.step_back(job.script, job.instructions, progress.state(at, value))
  }
}

proof fn through_switch(job: Job, tag: Entry, at: Int, target: Int, progress: Progress) {
  require job.transfers(tag, at, progress)
    and tag.value is :number(index)
    and job.code().has_branch(at + 3, index, target)
  require job.finishes_from(target, progress.skip(1))
  claim job.finishes_from(at, progress)

  scripts.step_back(job.script, job.instructions, progress.skip(1).state(at + 3, tag.value))
  through_transfer(job, tag, at, progress)
}

proof fn through_set(job: Job, entry: Entry, count: Int, start: Place, progress: Progress) {
  require job.transfers(entry, start.at, progress)
    and entry.value is :number(number)
    and number == count
  require job.code().get(start.at + 3) is some(:set(counter))
    and counter == start.counter
    and counter < progress.counters.size
  require job.finishes_from(start.at + 4, progress.skip(1).with_counter(start.counter, count))
  claim job.finishes_from(start.at, progress)

  scripts.step_back(job.script, job.instructions, progress.skip(1).state(start.at + 3, entry.value))
  through_transfer(job, entry, start.at, progress)
}

// For `jump`, `next` and `cut`, which leave the value alone.
proof fn through_one(job: Job, at: Int, progress: Progress, to: Int, after: Progress) {
  require job.instructions.get(at) is some(instruction) and every value: Value {
    job.script.step(instruction, progress.state(at, value)) == after.state(to, value)
  }

  require job.finishes_from(to, after)
  claim job.finishes_from(at, progress)

  prove every value: Value { job.finishes(progress.state(at, value)) } by {
    scripts.step_back(job.script, job.instructions, progress.state(at, value))
  }
}
