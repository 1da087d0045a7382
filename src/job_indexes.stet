// The ways to find jobs without reading them all. The store builds these as it opens.
part of state

pub data JobIndexes {
  name: store.Index<Text>,
  status: store.Index<Text>,
  unchecked: store.Index<CutterId>,
  rushed_to_cut: store.Index<Int>,    // The place of each rushed job that's queued.
  rushed_to_check: store.Index<Int>,  // The place of each rushed job that's all cut but unchecked.
}

JobIndexes is store.Indexes<JobId, Job> {
  fn add_keys(edit self, _id: JobId, job: Job) {
    claim every name: Text {
      @name.has(name) == ((old @name).has(name) or name == job.name)
    }

    claim every name: Text {
      @status.has(name) == ((old @status).has(name) or name == job.status().name)
    }

    claim every cutter: CutterId {
      @unchecked.has(cutter) == ((old @unchecked).has(cutter) or job.awaits(cutter))
    }

    claim every place: Int {
      @rushed_to_cut.has(place)
        == ((old @rushed_to_cut).has(place) or (job.rush == place and job.status() is :queued))
    }

    claim every place: Int {
      @rushed_to_check.has(place)
        == ((old @rushed_to_check).has(place) or (job.rush == place and job.status() is :unchecked))
    }

    @name.add_unique(job.name)
    @status.add(job.status().name)
    if job.rush is some(place) {
      if job.status() is :queued { @rushed_to_cut.add(place) }
      if job.status() is :unchecked { @rushed_to_check.add(place) }
    }

    add_unchecked_cutters(edit @unchecked, job)
  }
}

// If this loop were in `add_keys`, a proof wouldn't know the order of any index.
fn add_unchecked_cutters(edit index: store.Index<CutterId>, job: Job) {
  claim every cutter: CutterId {
    index.has(cutter) == ((old index).has(cutter) or job.awaits(cutter))
  }

  cutters = Set.of(job.cuts.flat_map(cut => cut.unchecked))
  for cutter in cutters {
    invariant every other: CutterId {
      index.has(other) == ((old index).has(other) or (cutters.has(other) and not _rest.has(other)))
    }

    index.add(cutter)
  }
}

fn State.jobs_that_are(
  self,
  status: Status,
) -> store.Iter<JobId, Job, store.InMemory, store.ByIndex<JobId>> {
  @jobs.all_with_key(it => it.status, status.name)
}
