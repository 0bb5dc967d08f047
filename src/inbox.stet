// Gathers decoded packets into reports. Packets with the same context belong to the same report.
import ./machine { Fragment, Values }

// The samples of one report that have arrived, by their numbers.
pub type Arrived = Map<Int, Values>

// The reports are in the order that they were first heard from.
pub type Inbox { pub readonly reports: Map<Values, Arrived> = Map() }

pub fn Inbox.new() -> Inbox { Inbox {} }

pub spec fn Inbox.sample(self, context: Values, number: Int) -> Values? {
  arrived = try @reports.get(context)
  arrived.get(number)
}

// Returns false, and changes nothing, if the packet disagrees with one that came before it.
pub fn Inbox.add(edit self, fragment: Fragment) -> Bool {
  claim result == every at, sample in fragment.samples {
    if (old self).sample(fragment.context, fragment.first + at) is some(had) { had == sample }
  }

  claim if not result { identical(self, old self) }

  // Its report is kept even if it has no samples, and no other report appears or is dropped.
  claim if result {
    every context: Values {
      @reports.has(context) == (context == fragment.context or (old @reports).has(context))
    }
  }

  // Each sample lands in its own place, and no other place changes.
  claim if result {
    every context: Values, number: Int {
      at = number - fragment.first
      @sample(context, number)
        == if context == fragment.context and 0 <= at < fragment.samples.size {
          fragment.samples[at]
        } else {
          (old self).sample(context, number)
        }
    }
  }

  if @reports.get(fragment.context) is some(earlier) {
    for at, sample in fragment.samples {
      if earlier.get(fragment.first + at) is some(had) and had != sample { return false }
    }
  }

  edit arrived = @reports.get_or_insert(fragment.context, Map())
  for at, sample in fragment.samples { arrived[fragment.first + at] = sample }
  true
}
