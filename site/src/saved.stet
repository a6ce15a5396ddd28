// What's kept in the browser. Each window has its own glass and its own templates.
import json { Json }
import ./furnace { Batch }
import ./layout { Layout }
import ./placement { Placement }
import ./rose { Design }

pub data Job { design: Design, batch: Batch, placements: List<Placement> }
pub Job is Json

pub data Saved { design: Design = :abbey, jobs: List<Job> = [] }
pub Saved is Json

pub fn Job.new(design: Design, batch: Batch) -> Job {
  Job { design, batch, placements: Layout(design).placements }
}

// Storage can be edited by hand, so placements that break a rule give the starting layout.
pub fn Job.layout(self) -> Layout { Layout.of(@design, @placements) else Layout(@design) }

pub fn Saved.job(self, design: Design) -> Job {
  @jobs.first_where(job => job.design == design) else Job(design, 1)
}

pub fn Saved.keep(edit self, take job: Job) {
  @design = job.design
  @jobs.retain(other => other.design != job.design)
  @jobs.push(job)
}
