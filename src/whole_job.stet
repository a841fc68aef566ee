// How soon a job is ended, over any series of samples. The program doesn't call this. It counts
// from the books alone, so its claims don't rest on how the supervisor keeps its own counts.
part of supervisor

pub data Course {
  spent: Millis = 0,
  overrun: Millis = 0,

  // The samples that added to the overrun, since the last that had a saver. One that follows a kill
  // is left out.
  overrun_samples: Int = 0,
  empty_samples: Int = 0,      // those after which no time was left that it may use
  has_kept_pace: Bool = true,  // no sample added more overrun than `pace`
  last_orders: List<Order> = [],
}

spec fn Course.is_ended(self) -> Bool {
  every order in @last_orders { order.verdict is :kill }
}

pub fn course(
  terms: Terms,
  sampling: Sampling,
  own: Stat,
  samples: [(Sample, Millis)],
  pace: Millis,
) -> Course {
  spec patience = sampling.patience()

  // A second after the whole budget has gone, everything is killed. If no saver is named, that's a
  // second after the common time has.
  claim if result.empty_samples > patience { result.is_ended() }

  // Without a saver, a job gets a second of overrun, whatever its savers did before.
  claim if result.overrun_samples > patience { result.is_ended() }

  // Whatever a job does, it gets no more overrun than twice the reserve, two seconds and a sample.
  claim if result.has_kept_pace and result.overrun > 2 * terms.reserve + (2 * patience + 1) * pace {
    result.is_ended()
  }

  // But nobody is signaled while it has spent less than its common time.
  claim if result.spent < terms.budget - terms.reserve {
    every order in result.last_orders { order.verdict is :leave }
  }

  var supervisor = Supervisor(terms, sampling, own), so_far = Course {}
  for (sample, elapsed) in samples {
    invariant supervisor.ledger.overrun == so_far.overrun
      and supervisor.ledger.spent == so_far.spent
    invariant if supervisor.ledger.common_left() > 0 {
      every order in so_far.last_orders { order.verdict is :leave }
    }

    invariant if supervisor.wind_down.stage is :nobody { so_far.is_ended() }
    invariant supervisor.wind_down.empty_samples == so_far.empty_samples
    invariant so_far.empty_samples <= patience or supervisor.wind_down.stage is :nobody
    invariant supervisor.killed.is_empty()
      or so_far.last_orders.any(order => order.verdict is :kill)
    invariant supervisor.is_losing_patience(so_far)
    invariant if so_far.has_kept_pace { supervisor.is_overrun_bounded(pace) }

    follows_kill = so_far.last_orders.any(order => order.verdict is :kill)
    so_far.last_orders = supervisor.step(sample, elapsed)

    prove if supervisor.killed.keys().first() is some(id) { supervisor.killed.has(id) }

    // Without a saver, nobody is spared once the job is being ended.
    prove if not has_saver(sample, terms) {
      (every stat in sample.members { not terms.savers.has(stat.name) })
        and (supervisor.wind_down.stage is :everyone or so_far.is_ended())
    }

    added = supervisor.ledger.overrun - so_far.overrun
    so_far.spent = supervisor.ledger.spent
    so_far.overrun = supervisor.ledger.overrun
    if added > 0 and not follows_kill { so_far.overrun_samples += 1 }
    if added > pace { so_far.has_kept_pace = false }
    is_reserve_unusable = terms.savers.is_empty() and supervisor.ledger.common_left() == 0
    if supervisor.ledger.left() == 0 or is_reserve_unusable { so_far.empty_samples += 1 }
    if (sample.glimpsed + sample.members).any(stat => terms.savers.has(stat.name)) {
      so_far.overrun_samples = 0
    }
  }

  so_far
}

// Each sample that overruns without a saver uses up the job's patience, and what savers earned it.
spec fn Supervisor.is_losing_patience(self, so_far: Course) -> Bool {
  left = @sampling.patience() - so_far.overrun_samples
  if @wind_down.stage is not :everyone { return so_far.overrun_samples == 0 or so_far.is_ended() }
  0 <= so_far.overrun_samples <= @wind_down.overrunning.samples
    and left >= 0
    and every id: ProcessId { @saving.credit(id) <= left }
}

spec fn Supervisor.is_overrun_bounded(self, pace: Millis) -> Bool {
  @wind_down.stage is :nobody
    or @wind_down.overrunning.explains(
      @ledger.overrun,
      pace,
      @ledger.terms.reserve,
      @sampling.patience(),
    )
}
