// Shares the search of each block's groups among the cores.
//
// The leader runs the solver, and takes the groups in order as they come in, so its own work
// overlaps with the search. Helpers keep their own copies of the parts, and poll for work. A
// parallel loop would let them fall asleep between blocks, and waking a core can take longer than a
// whole block. The leader never depends on a helper: it searches a group itself if that's late.
import cores
import tasks
import ./game { Matches, Rule }
import ./grundy
import ./splits { Block, Found, Searcher }
import ./xors { Parts }

// A game that ends or settles before this heap is done before a thread would have paid for itself.
const first_shared_heap = 4096

// The leader can't keep up with more helpers than this.
const most_helpers = 7

// After this many polls, which take under a microsecond each, the leader gives up on a group, and a
// helper takes a nap. Either suggests that the other thread has lost its core.
const leader_patience = 150
const helper_patience = 2000

// Results that wait for the leader take memory, so the search only gets this many groups ahead.
const most_groups_ahead = 16

locked port Helpers = cores.Crew<Size>
locked port Jobs = Board { open, close, collect, next_job, hand_in }

// Returns the same as `grundy.values`.
pub fn values(rules: [Rule], last: Matches) -> List<u16> {
  values_with(rules, last, min(cores.count() - 1, most_helpers), first_shared_heap)
}

fn values_with(rules: [Rule], last: Matches, helpers: Size, from_heap: Matches) -> List<u16> {
  if helpers == 0 or last < from_heap or not rules.any(rule => rule.outcome.is_split) {
    return grundy.values(rules, last)
  }

  with Helpers = cores.Crew<Size>.new(helpers), Jobs = Board.new() {
    cores.with_threads(Helpers, () => lead(rules, last, helpers, from_heap), _ => help(last))
  }
}

fn lead(rules: [Rule], last: Matches, helpers: Size, from_heap: Matches) -> List<u16> {
  var searcher = Searcher.new(), shared_values: Size? = none
  solved = grundy.solve(rules, last, (block, group, known, parts, edit found) => {
    if block.known < from_heap { return searcher.search(block, group, parts, edit found) }
    if group == 0 {
      Jobs.open(block, known[(shared_values else 0)..])

      // If a helper can't be started, the others do its share.
      if shared_values is none {
        for helper in 0..helpers { _ = Helpers.start(helper) }
      }

      shared_values = known.size
    }

    collect(block, group, parts, edit searcher, edit found)
  }) catch overflow {
    Jobs.close()
    fail overflow
  }

  Jobs.close()
  solved
}

// Searches later groups while it waits for this one.
fn collect(
  block: Frozen<Block>,
  group: Size,
  parts: Parts,
  edit searcher: Searcher,
  edit found: Found,
) {
  for _ in 0..leader_patience {
    match Jobs.collect(group, edit found) {
      :ready => return
      :meanwhile(ticket) if ticket.group == group => break
      :meanwhile(ticket) => {
        searcher.search(block, ticket.group, parts, edit found)
        Jobs.hand_in(ticket, found)
      }
      :pending => pause()
    }
  }

  searcher.search(block, group, parts, edit found)
}

fn help(last: Matches) {
  var searcher = Searcher.new(), parts = Parts.new([], last), found = Found(), known: Size = 0
  var current: Frozen<Block>? = none, round: Size = 0, idle_polls = 0
  loop {
    match take Jobs.next_job(round, known) {
      :catch_up(news) => {
        for at, value in news.values { parts.record(known + at, value) }
        (known, round) = (known + news.values.size, news.round)
        current = take news.block
      }
      :search(ticket) => {
        block = current else panic("a helper catches up before it searches")
        searcher.search(block, ticket.group, parts, edit found)
        Jobs.hand_in(ticket, found)
        idle_polls = 0
      }
      :wait if idle_polls < helper_patience => {
        idle_polls += 1
        pause()
      }
      :wait => if tasks.sleep(200us) is not :woke { return }
      :stop => return
    }
  }
}

// Keeps off the board's lock for a moment, without giving up the core.
fn pause() {
  for _ in 0..20 { _ = Clock.monotonic() }
}

// Each block that's opened is a new round.
data Ticket { round: Size, group: Size }
data News { round: Size, block: Frozen<Block>, values: List<u16> }
type Job = catch_up(News) | search(Ticket) | wait | stop
type Collected = ready | meanwhile(Ticket) | pending

type Slot { ticket: Ticket? = none, found: Found = Found() }

type Board {
  round: Size = 0,

  // It's none once the leader has finished.
  block: Frozen<Block>? = none,
  values: List<u16> = [],
  next_group: Size = 0,
  awaited_group: Size = 0,

  // A ring of the groups that have been handed in.
  slots: List<Slot>,
}

fn Board.new() -> Board { Board { slots: List.filled(most_groups_ahead, Slot {}) } }

fn Board.open(edit self, take block: Frozen<Block>, new_values: [u16]) {
  @round += 1
  @values.extend(new_values)
  (@next_group, @awaited_group) = (0, 0)
  @block = block
}

fn Board.close(edit self) { @block = none }

fn Board.collect(edit self, group: Size, edit found: Found) -> Collected {
  @awaited_group = group
  slot = @slots[group % most_groups_ahead]
  if slot.ticket == (Ticket { round: @round, group }) {
    found.copy_from(slot.found)
    return :ready
  }

  if @next_ticket() is some(ticket) { :meanwhile(ticket) } else { :pending }
}

// The helper has the block of this round, and the values of the heaps below `known`.
fn Board.next_job(edit self, round: Size, known: Size) -> Job {
  block = @block else return :stop
  if round < @round {
    return :catch_up(News { round: @round, block, values: @values[known..] })
  }

  if @next_ticket() is some(ticket) { :search(ticket) } else { :wait }
}

fn Board.next_ticket(edit self) -> Ticket? {
  groups = try @block?.groups()
  if @next_group >= min(groups, @awaited_group + most_groups_ahead) { return none }
  @next_group += 1
  Ticket { round: @round, group: @next_group - 1 }
}

// Ignores work that the leader has gone on without.
fn Board.hand_in(edit self, ticket: Ticket, found: Found) {
  if ticket.round < @round or ticket.group < @awaited_group { return }
  edit slot = @slots[ticket.group % most_groups_ahead]
  slot.ticket = ticket
  slot.found.copy_from(found)
}
