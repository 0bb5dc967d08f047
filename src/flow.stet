// The proof that the compiler's code follows the script of every valid report. It works backward:
// each lemma shows that a run finishes from the start of some code, if it finishes from its end.
import ./routine { Instruction }
import ./scale { Value }
import ./schema { Case, Field, Repeat, Shape }
import ./scripts { Script, State }
import ./templates { Code, Place }
import ./valid { Datum, Entry }

part proofs/flow_runs, proofs/flow_steps, proofs/flow_shapes
