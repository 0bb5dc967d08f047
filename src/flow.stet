// The proof that the compiler's code follows the script of every valid report. It works backward:
// each lemma shows that a run finishes from the start of some code, if it finishes from its end.
import ./packets { Frame }
import ./routine { Instruction, Routine }
import ./scale { Value }
import ./schema { Case, Field, Schema, Shape }
import ./scripts { Script, State }
import ./templates { Code, Place }
import ./valid { Datum, Entry, Report }

part proofs/flow_runs, proofs/flow_steps, proofs/flow_shapes, proofs/flow_samples

// Whether a script packs all of a report's samples, or unpacks a window of them.
pub spec fn has_window_of(script: Script, samples: [List<Entry>]) -> Bool {
  count = script.samples.size
  script.first >= 0
    and scripts.is_window(script.first, count, samples.size)
    and script.samples == samples[script.first..script.first + count]
    and (script.direction is :unpack or count == samples.size)
}

pub proof fn routine_follows(
  routine: Routine,
  script: Script,
  whole: Schema,
  frames: [Frame],
  report: Report,
) {
  require whole.is_well_formed()
    and templates.is_routine_for(routine, script.direction, whole, frames)
  require report.is_valid_for(whole) and frames.get(report.kind) == script.frame
  require script.frame.seed == whole.seed
  require script.context == report.context(whole) and has_window_of(script, report.samples(whole))
  claim script.is_followed_by(routine)

  job = Job { script, instructions: routine.code }
  shape = whole.reports[report.kind].shape
  start = templates.after_reports(script.direction, whole, report.kind)
  tag = Entry { scale: valid.tag_scale(whole.reports), value: valid.number(report.kind) }
  fresh = Progress { counters: scripts.zeros(routine.counter_count), piece: 0, moved: 0 }
  has_each_report(job.code(), whole, frames, report.kind, whole.reports.size)
  runs_have_the_samples(shape, report.contents)
  through_samples(job, runs_of(shape, report.contents), start.after_shape(shape), fresh.counters)
  through_shape(job, shape, report.contents, false, start, fresh.skip(1))
  tag_address = templates.tag_address(script.direction, whole)
  through_switch(job, tag, tag_address, start.at, fresh)
  prove job.finishes(fresh.state(tag_address, :missing))
  if tag_address > 0 {
    scripts.step_back(script, routine.code, State { counters: fresh.counters, due: :verify })
  }
}

proof fn has_each_report(code: Code, whole: Schema, frames: [Frame], kind: Int, count: Int) {
  require 0 <= kind < count and code.has_reports(whole, frames, count)
  claim code.has_reports(whole, frames, kind + 1)
  claim templates.after_reports(code.direction, whole, count)
    .is_from(templates.after_reports(code.direction, whole, kind + 1))
  decreases count

  if kind < count - 1 { has_each_report(code, whole, frames, kind, count - 1) }
}
