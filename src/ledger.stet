// The books of one job. The budget has two parts: the reserve, which only savers and the final
// command may use, and the common time, which anyone may.
import ./shares { share }
import ./units { Millis, ProcessId }

pub data Terms {
  budget: Millis,
  reserve: Millis,
  savers: List<Text>,
  notice: Millis? = none,  // the job is given notice once this much common time is left, or less
} where reserve <= budget

pub type Payer =
  | process(ProcessId, Text)  // a process, under the name that it had when it was sampled
  | children_of(Text)         // time that no sample saw until it was in this parent's totals
  | final_command             // and all of its descendants, seen or not

pub data Charge { payer: Payer, amount: Millis }

// What one payer has used, by where it came from.
pub data Account { common: Millis = 0, reserve: Millis = 0, overrun: Millis = 0 }

pub fn Account.total(self) -> Millis { @common + @reserve + @overrun }

// A process's wish for a slice of time.
pub data Request { payer: Payer, amount: Millis }

// Time that's set aside for one process until the next sample, by where it came from.
pub data Grant { payer: Payer, common: Millis, reserve: Millis }

pub fn Grant.total(self) -> Millis { @common + @reserve }

pub type Ledger {
  pub readonly terms: Terms,
  pub readonly accounts: Map<Payer, Account> = Map(),
  pub readonly grants: List<Grant> = [],
  pub readonly spent: Millis = 0,
  pub readonly overrun: Millis = 0,
  pub readonly reserve_spent: Millis = 0,
  pub readonly common_free: Millis,
  pub readonly reserve_free: Millis,
}
  // The books balance.
  claim @spent + @grants.sum(each => each.common + each.reserve) + @common_free + @reserve_free
    == @terms.budget + @overrun

  // The totals are those of the accounts.
  claim @spent == @accounts.values().sum(each => each.common + each.reserve + each.overrun)
  claim @overrun == @accounts.values().sum(each => each.overrun)
  claim @reserve_spent == @accounts.values().sum(each => each.reserve)

  // All of the reserve is either still there, or with a named saver or the final command.
  claim @reserve_spent + @grants.sum(each => each.reserve) + @reserve_free == @terms.reserve
  claim every grant in @grants { grant.reserve == 0 or may_use_reserve(grant.payer, @terms) }
  claim every payer, account in @accounts { account.reserve == 0 or may_use_reserve(payer, @terms) }

spec fn may_use_reserve(payer: Payer, terms: Terms) -> Bool {
  match payer {
    :process(_, name) => terms.savers.has(name)
    :children_of(_) => false
    :final_command => true
  }
}

pub fn Ledger.new(terms: Terms) -> Ledger {
  claim result.terms == terms and result.spent == 0 and result.overrun == 0

  Ledger { terms, common_free: terms.budget - terms.reserve, reserve_free: terms.reserve }
}

pub fn Terms.is_saver(self, name: Text) -> Bool { @savers.has(name) }

pub fn Terms.opens_reserve_to(self, payer: Payer) -> Bool {
  claim result == may_use_reserve(payer, self)

  payer is :final_command or (payer is :process(_, name) and @is_saver(name))
}

pub fn Ledger.granted(self) -> Millis { @grants.sum(grant => grant.total()) }
pub fn Ledger.free(self) -> Millis { @common_free + @reserve_free }

// Granted time counts as left, since it can be taken back.
pub fn Ledger.left(self) -> Int {
  claim result == @common_free + @reserve_free + @grants.sum(grant => grant.common + grant.reserve)

  @terms.budget - (@spent - @overrun)
}

pub fn Ledger.common_left(self) -> Int {
  claim result == @common_free + @grants.sum(grant => grant.common)

  common_spent = @spent - @overrun - @reserve_spent
  @terms.budget - @terms.reserve - common_spent
}

// Without a named saver, all of the reserve is kept for the final command.
pub fn Ledger.left_for_work(self) -> Int {
  if @terms.savers.is_empty() { @common_left() } else { @left() }
}

pub fn Ledger.is_notice_due(self) -> Bool { @terms.notice is some(time) and @common_left() <= time }

pub fn Ledger.has_time_for(self, payer: Payer) -> Bool {
  claim result
    == (@common_free + @grants.sum(grant => grant.common) > 0
      or (may_use_reserve(payer, @terms) and @reserve_spent < @terms.reserve))

  @common_left() > 0 or (@terms.opens_reserve_to(payer) and @reserve_spent < @terms.reserve)
}

// Takes back every grant, and books the time that was used since the last sample. So a process that
// went past its own grant is paid for out of what the others left unused.
pub fn Ledger.settle(edit self, charges: [Charge]) {
  claim @terms == old @terms and @grants.is_empty()
  claim @spent == old @spent + charges.sum(charge => charge.amount)

  // Spent time never comes back.
  claim @common_left() <= (old self).common_left() and @overrun >= old @overrun
  claim @overrun - old @overrun <= @spent - old @spent

  // Only the charges of those who may use the reserve touch it.
  claim @reserve_spent >= old @reserve_spent
  claim @reserve_spent == old @reserve_spent
    or any charge in charges { may_use_reserve(charge.payer, @terms) }

  // An overrun is never reported while there's common time to pay with.
  claim @overrun == old @overrun or @common_free == 0

  @take_back_grants()

  // Savers come last, since they can fall back on the reserve where the others would overrun.
  in_order = charges.sorted_by(charge => @terms.opens_reserve_to(charge.payer))
  for charge in in_order { @book(charge) }
}

// Replaces the grants with one for each request. If time is short, each gets the same part of what
// it asked for, and savers make up the rest from the reserve.
pub fn Ledger.grant(edit self, requests: [Request]) {
  claim @terms == old @terms and @spent == old @spent and @overrun == old @overrun
  claim @reserve_spent == old @reserve_spent and @common_left() == (old self).common_left()
  claim @grants.size == requests.size
  claim every i in 0..requests.size {
    @grants[i].payer == requests[i].payer
      and @grants[i].common + @grants[i].reserve <= requests[i].amount
  }

  // Common time is only left free if every request has been met.
  claim @grants.sum(grant => grant.common) == min(@common_left(), requests.sum(each => each.amount))

  @take_back_grants()
  common = share(@common_free, requests.map(request => request.amount))
  shortfalls = List.filled_by(requests.size, i => {
    shortfall: Millis = if @terms.opens_reserve_to(requests[i].payer) {
      requests[i].amount - common[i]
    } else {
      0
    }

    shortfall
  })

  reserve = share(@reserve_free, shortfalls)

  var grants = List<Grant>()
  for at, request in requests {
    invariant grants.size == at
    invariant every i in 0..at {
      grants[i] == Grant { payer: requests[i].payer, common: common[i], reserve: reserve[i] }
    }

    invariant grants.sum(each => each.common) == common[..at].sum()
    invariant grants.sum(each => each.reserve) == reserve[..at].sum()
    invariant grants.sum(each => each.common + each.reserve)
      == common[..at].sum() + reserve[..at].sum()

    grants.push(Grant { payer: request.payer, common: common[at], reserve: reserve[at] })
  }

  @grants = grants
  @common_free -= common.sum()
  @reserve_free -= reserve.sum()
}

// The final command is supervised as a job of its own, with all the time that's left and no
// reserve. So it doesn't matter what its processes are called, or whether any sample sees them.
pub fn Ledger.final_terms(self) -> Terms {
  claim result.budget == @terms.budget - @spent + @overrun and result.reserve == 0

  Terms { budget: @left(), reserve: 0, savers: [] }
}

// Books all that the final command's family has used.
pub fn Ledger.settle_final(edit self, used: Millis) {
  claim @terms == old @terms and @grants.is_empty() and @spent == old @spent + used

  // It uses the common time and then the reserve, and adds no overrun until both are gone.
  claim @common_left() == max((old self).common_left() - used, 0)
  claim @overrun == old @overrun + max(used - (old self).left(), 0)

  // That's all in one account, and the work's stay as they were.
  claim every payer: Payer {
    payer is :final_command or @accounts.get(payer) == (old @accounts).get(payer)
  }

  @take_back_grants()
  @book(Charge { payer: :final_command, amount: used })
}

fn Ledger.take_back_grants(edit self) {
  @common_free += @grants.sum(grant => grant.common)
  @reserve_free += @grants.sum(grant => grant.reserve)
  @grants.clear()
}

fn Ledger.book(edit self, charge: Charge) {
  if charge.amount == 0 { return }  // Only those who used something get an account.

  // Savers use the common time first too, so that early checkpoints leave the reserve whole.
  common = min(charge.amount, @common_free)
  usable_reserve = if @terms.opens_reserve_to(charge.payer) { @reserve_free } else { 0 }
  reserve = min(charge.amount - common, usable_reserve)
  overrun = charge.amount - common - reserve

  edit account = @accounts.get_or_insert(charge.payer, Account {})
  account.common += common
  account.reserve += reserve
  account.overrun += overrun

  @common_free -= common
  @reserve_free -= reserve
  @reserve_spent += reserve
  @overrun += overrun
  @spent += charge.amount
}
