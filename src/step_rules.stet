// The rules that `Supervisor.step` is proved to keep. Each is about the supervisor after a step,
// and `earlier` is the supervisor before it. The program doesn't call any of this.
part of supervisor

// ---- Orders ----

// A busy process without time is warned, and killed once its grace is over. If the job is being
// ended, it's killed whatever it does. `earlier` has the watches from the sample before.
spec fn Supervisor.is_right(
  self,
  order: Order,
  stat: Stat,
  activity: Activity,
  earlier: Watches,
  sample: Sample,
) -> Bool {
  watch = earlier.get(stat.id) else Watch()
  children = max(watch.most_children, sample.members.count(each => each.parent == stat.id.pid))
  finished = activity.reaped + @excuses.outside_totals(stat)
  excused = if @saving.credit(stat.id) > 0 { finished / 2 } else { 0 }
  is_idle = activity.used == 0 and stat.state is not :running
  is_only_saving = @saving.credit(stat.id) > 0 and finished > 0 and activity.used <= excused
  is_busy = activity.used > excused
    and watch.streak + activity.used - excused
      >= stopping.busy_threshold + children * stopping.reaping_time

  if order.id != stat.id or order.name != stat.name { return false }
  if @is_doomed(stat.name) { return order.verdict is :kill }
  if @ledger.has_time_for(:process(stat.id, stat.name)) or is_idle or is_only_saving {
    return order.verdict is :leave
  }

  match watch.samples_since_warning {
    none => order.verdict is :warn or (order.verdict is :leave and not is_busy)
    some(waited) if waited + 1 < @sampling.grace() => order.verdict is :leave
    some(_) => order.verdict is :kill or (order.verdict is :leave and not is_busy)
  }
}

// Whether a process with this name is killed whatever it does, because its job is being ended.
spec fn Supervisor.is_doomed(self, name: Text) -> Bool {
  @wind_down.stage is :nobody
    or (@wind_down.stage is :only_savers and not @ledger.terms.savers.has(name))
}

// Linux stops a process at its limit, whatever the verdict, so each has to last until a late
// sample. It covers the grant or two intervals on every processor, whichever is more, and 4 s on
// top as far as the budget goes. It's never much further off than that.
spec fn Supervisor.has_room(self, order: Order, grant: Grant) -> Bool {
  on_time = max(grant.common + grant.reserve, 2 * @sampling.interval * @sampling.processors)
  max(on_time, min(on_time + 4000, @ledger.left())) <= order.headroom <= max(on_time, 500) + 4000
}

// The next sample will know who was warned or killed, and whether any of them starts savers.
spec fn Supervisor.remembers(self, earlier: Supervisor, sample: Sample, orders: [Order]) -> Bool {
  (if sample.has_no_repeats() {
    every order in orders { @is_remembered(order, earlier.watches, @watches) }
  })
    and (every id: ProcessId {
      @killed.has(id) == any order in orders { order.id == id and order.verdict is :kill }
    })
    and @has_stopped_starter
      == any order in orders { order.verdict is not :leave and @saving.credit(order.id) > 0 }
}

// Whether the next sample will know that this process was warned, and how long ago.
spec fn Supervisor.is_remembered(self, order: Order, earlier: Watches, later: Watches) -> Bool {
  before = earlier.get(order.id) else Watch()
  now = later.get(order.id) else return false
  if @is_doomed(order.name) { return true }
  if @ledger.has_time_for(:process(order.id, order.name)) {
    return now.samples_since_warning is none
  }

  if order.verdict is :warn { return now.samples_since_warning == 0 }
  match before.samples_since_warning {
    none => now.samples_since_warning is none
    some(waited) => now.samples_since_warning is some(since) and since == waited + 1
  }
}

// ---- Who counts as saving ----

// The savers that are new in this sample, or were glimpsed before it.
spec fn Supervisor.savers_caught(self, sample: Sample) -> [Stat] {
  savers = @ledger.terms.savers
  sample.glimpsed.filter(stat => savers.has(stat.name))
    + sample.members.filter(stat => savers.has(stat.name) and not @tally.has_seen(stat))
}

// A saver that's caught counts for a second of work, for all those above it. One that draws on the
// reserve counts for the job. Nobody ever has more than that second.
spec fn Supervisor.has_credited(
  self,
  earlier: Supervisor,
  sample: Sample,
  above_savers: Set<Int>,
) -> Bool {
  has_drawn = @ledger.reserve_spent > earlier.ledger.reserve_spent
  (every stat in [sample.supervisor] + sample.members {
    if above_savers.has(stat.id.pid) or (has_drawn and stat.id == sample.supervisor.id) {
      @saving.credit(stat.id) == @sampling.patience()
    } else {
      @saving.credit(stat.id)
        == max(earlier.saving.credit(stat.id) - if @was_work_charged() { 1 } else { 0 }, 0)
    }
  })
    and every id: ProcessId {
      @saving.credit(id) <= max(@sampling.patience(), earlier.saving.credit(id))
    }
}

// Whether the latest sample charged for any time that wasn't a saver's.
spec fn Supervisor.was_work_charged(self) -> Bool {
  last Tally.charges returned charges and any charge in charges {
    charge.amount > 0 and not @ledger.terms.opens_reserve_to(charge.payer)
  }
}

// A sample without any saver earns nothing, and leaves the reserve alone. If it overruns, it uses
// up some of what was earned.
spec fn Supervisor.earns_nothing_without_savers(self, earlier: Supervisor, sample: Sample) -> Bool {
  if has_saver(sample, @ledger.terms) { return true }
  used_up = if @ledger.overrun > earlier.ledger.overrun { 1 } else { 0 }
  @ledger.reserve_spent == earlier.ledger.reserve_spent and every id: ProcessId {
    @saving.credit(id) <= max(earlier.saving.credit(id) - used_up, 0)
  }
}

spec fn has_saver(sample: Sample, terms: Terms) -> Bool {
  any stat in sample.glimpsed + sample.members { terms.savers.has(stat.name) }
}

// A job stops counting as saving once it has been seen working in more than a second's samples.
spec fn Supervisor.is_saving(self, sample: Sample) -> Bool {
  @saving.credit(sample.supervisor.id) > 0
    and @wind_down.overrunning.worker_samples <= @sampling.patience()
}

// ---- A series of savers ----

// While savers are being started, the overrun is their series', apart from what the others were
// seen to use. Otherwise none of it is, so a lone saver's helpers don't shrink its reserve. The
// series is ended once that and the draws are more than the reserve.
spec fn Supervisor.holds_series_to_reserve(self, earlier: Supervisor, sample: Sample) -> Bool {
  was = earlier.wind_down.series
  now = @wind_down.series
  least = @ledger.overrun - earlier.ledger.overrun - earlier.used_by_others(sample)
  is_counted = if @is_series_going(earlier, sample) {
    (least <= 0 or now.overrun_samples == was.overrun_samples + 1)
      and (was.overrun_samples < @sampling.patience() or now.overrun >= was.overrun + least)
  } else {
    now.overrun == was.overrun
  }

  is_counted
    and (not @is_series_past_reserve() or now.samples_past == was.samples_past + 1)
    and Int(@wind_down.stage) >= Int(@stage_for_series(earlier, sample))
}

spec fn Supervisor.used_by_others(self, sample: Sample) -> Int {
  others = sample.members.filter(stat => not @ledger.terms.savers.has(stat.name))
  others.sum(stat => @tally.newly_used(stat))
}

// Whether the sample has a new saver, or a live process that's starting savers.
spec fn Supervisor.is_series_going(self, earlier: Supervisor, sample: Sample) -> Bool {
  any stat in sample.members {
    (@ledger.terms.savers.has(stat.name) and not earlier.tally.has_seen(stat))
      or (stat.state is not :finished and @saving.credit(stat.id) > 0)
  }
}

// Whether what a series of savers has drawn and overrun is more than the reserve.
spec fn Supervisor.is_series_past_reserve(self) -> Bool {
  @ledger.reserve_spent + @wind_down.series.overrun > @ledger.terms.reserve
}

// How far the job has to be ended for its series of savers. Once that's past the reserve, its
// savers get a second at most, and only while they're still being started.
spec fn Supervisor.stage_for_series(self, earlier: Supervisor, sample: Sample) -> Stage {
  if not @is_series_past_reserve() { return :everyone }
  is_in_time = @wind_down.series.samples_past <= @sampling.patience()
  if is_in_time and @is_series_going(earlier, sample) { :only_savers } else { :nobody }
}

// ---- Ending the whole job ----

// Each sample that counts uses up the first round's second, which is all that a job gets if it
// isn't saving. Those in which it's still working are counted too.
spec fn Supervisor.counts_overrun(self, earlier: Supervisor, sample: Sample) -> Bool {
  was = earlier.wind_down.overrunning
  now = @wind_down.overrunning
  has_counted = @has_counted(earlier, sample)
  is_working = has_counted and @is_still_working(earlier, sample)
  is_out_of_patience =
    has_counted and not @is_saving(sample) and was.samples >= @sampling.patience()

  now.worker_samples == was.worker_samples + (if is_working { 1 } else { 0 })
    and (now.round is :second
      or (not is_out_of_patience and now.samples == was.samples + if has_counted { 1 } else { 0 }))
}

// A sample with an overrun counts against the job, unless it's only waiting for the killed to die.
spec fn Supervisor.has_counted(self, earlier: Supervisor, sample: Sample) -> Bool {
  was = earlier.wind_down.overrunning
  added = @ledger.overrun - earlier.ledger.overrun
  is_waiting = was.round is :first
    and earlier.is_only_dying(sample)
    and was.excess.by_others + added <= @ledger.terms.reserve
  added > 0 and not is_waiting
}

spec fn Supervisor.is_only_dying(self, sample: Sample) -> Bool {
  not @killed.is_empty() and every stat in @busy_members(sample) { @killed.has(stat.id) }
}

// Whether a worker is busy, or a starter of savers had to be stopped.
spec fn Supervisor.is_still_working(self, earlier: Supervisor, sample: Sample) -> Bool {
  earlier.has_stopped_starter or any stat in earlier.busy_members(sample) {
    not @ledger.terms.savers.has(stat.name) and @saving.credit(stat.id) == 0
  }
}

spec fn Supervisor.busy_members(self, sample: Sample) -> [Stat] {
  sample.members
    .filter(stat => stat.state is not :finished)
    .filter(stat => @tally.newly_used(stat) > 0)
}

// While a saving job has some budget left, and its overrun fits in the reserve, it's only ended as
// far as its series calls for.
spec fn Supervisor.spares_saving(self, earlier: Supervisor, sample: Sample) -> Bool {
  if not @is_saving(sample) or @ledger.overrun > @ledger.terms.reserve or @has_run_out() {
    return true
  }

  @wind_down.overrunning.round == earlier.wind_down.overrunning.round
    and (@wind_down.stage == earlier.wind_down.stage
      or @wind_down.stage == @stage_for_series(earlier, sample))
}

// Any job is ended once all that it may use has been gone for a second, or before its overrun
// passes a bound. That's never undone.
spec fn Supervisor.ends_in_time(self, earlier: Supervisor) -> Bool {
  empty_samples = earlier.wind_down.empty_samples + if @has_run_out() { 1 } else { 0 }
  is_due = @has_run_out() and empty_samples > @sampling.patience()
  added = @ledger.overrun - earlier.ledger.overrun

  @wind_down.empty_samples == empty_samples
    and (not is_due or @wind_down.stage is :nobody)
    and Int(@wind_down.stage) >= Int(earlier.wind_down.stage)
    and every pace: Millis {
      if earlier.is_overrun_bounded(pace) and added <= pace { @is_overrun_bounded(pace) }
    }
}

// Whether the whole budget has gone, or the common time has and no saver is named.
spec fn Supervisor.has_run_out(self) -> Bool {
  @ledger.left() == 0 or (@ledger.common_left() == 0 and @ledger.terms.savers.is_empty())
}
