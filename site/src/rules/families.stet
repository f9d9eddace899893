// A family's case: where it stands in each line, its paperwork and its filing.
import time { Date }
import ./cutoffs { Chart, Cutoff, QueueId }

pub type FamilyId = Int

// A family has its own place-in-line date in each queue that it qualifies for.
pub data Place { queue: QueueId, date: Date }

// A place, the entered cutoff that lets it through, and the chart that this was in. A filing that
// was saved with no chart was made under Final action.
pub data Opening { place: Place, cutoff: Cutoff, chart: Chart = :final_action }
  where cutoff.admits(place.date)

// A filing keeps its own copy of the opening that it used, so no later table can undercut it.
pub data Filing { date: Date, opening: Opening }

// The papers are the items on the firm's checklist that have been gathered.
pub data Paperwork { is_started: Bool = false, papers: List<Text> = [] }

pub data Family {
  name: Text,
  places: List<Place>,
  notes: Text = "",
  paperwork: Paperwork = Paperwork {},
  filing: Filing? = none,
}

pub fn Family.is_in(self, queue: QueueId) -> Bool { @places.any(place => place.queue == queue) }

// Gathering any paper counts as starting the paperwork.
pub fn Paperwork.tick(edit self, paper: Str, is_gathered: Bool) {
  @papers.retain(other => other != paper)
  if is_gathered {
    @papers.push(paper)
    @is_started = true
  }
}
