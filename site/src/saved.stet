// What's kept in the browser. Each window has its own glass and its own templates.
import json { Json }
import ./furnace { Batch }
import ./layout { Layout, are_lawful }
import ./placement { Placement }
import ./rose { Design }
import ./scheme { Scheme }

// Work that was saved before there were schemes may be any color.
pub data Job {
  design: Design,
  batch: Batch,
  placements: List<Placement>,
  scheme: Scheme = Scheme {},
}

pub Job is Json

pub data Saved { design: Design = :abbey, jobs: List<Job> = [] }
pub Saved is Json

pub fn Job.new(design: Design, batch: Batch, scheme: Scheme = Scheme {}) -> Job {
  Job { design, batch, placements: Layout(design).placements, scheme }
}

// Storage can be edited by hand, so placements that break a rule give the starting layout.
pub fn Job.layout(self) -> Layout {
  claim result.design == @design and result.scheme == @scheme
  claim if are_lawful(@design, @placements) { result.placements == @placements }

  var restored = Layout.of(@design, @placements) else Layout(@design)
  restored.set_scheme(@scheme)
  restored
}

// Whatever the player has laid out, a reload never sends it back to its rows.
pub proof fn every_layout_is_restored(layout: Layout, batch: Batch) {
  claim Job {
    design: layout.design,
    batch,
    placements: layout.placements,
    scheme: layout.scheme,
  }.layout() == layout
}

pub proof fn saved_text_reads_back(saved: Saved) {
  claim json.try_decode<Saved>(json.encode(saved)) == saved
}

// This is none for a window that has never been saved.
pub fn Saved.kept(self, design: Design) -> Job? { @jobs.first_where(job => job.design == design) }

pub fn Saved.job(self, design: Design) -> Job {
  claim result.design == design
  claim if @kept(design) is some(job) { result == job }

  @kept(design) else Job(design, 1)
}

pub fn Saved.keep(edit self, take job: Job) {
  claim @design == job.design and @kept(job.design) == job

  // Saving one window never touches the work on another.
  claim every other: Design {
    other == job.design or @kept(other) == (old self).kept(other)
  }

  @design = job.design
  @jobs.retain(other => other.design != job.design)
  @jobs.push(job)
}
