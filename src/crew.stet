// Shares the search of each block's groups among the cores.
//
// The leader runs the solver, and takes the groups in order as they come in, so its own work
// overlaps with the search. Helpers keep their own copies of the parts, and poll for work. A
// parallel loop would let them fall asleep between blocks, and waking a core can take longer than a
// whole block. The leader never depends on a helper: it searches a group itself if that's late.
import cores
import tasks
import ./game { Matches, Rule, are_values, overflows_at }
import ./grundy { Overflow }
import ./model { truth }
import ./splits { Block, Found, Searcher }
import ./xors { Parts }

// A game that ends or settles before this heap is done before a thread would have paid for itself.
const first_shared_heap = 4096

// The leader can't keep up with more helpers than this.
const most_helpers = 7

// After this many polls, which take under a microsecond each, the leader gives up on a group, and a
// helper takes a nap. Either suggests that the other thread has lost its core.
const leader_patience = 150
const helper_patience = 2000

// Results that wait for the leader take memory, so the search only gets this many groups ahead.
const most_groups_ahead = 16

locked port Helpers = cores.Crew<Size>
locked port Jobs = Board { open, close, collect, next_job, hand_in }

// Returns the same as `grundy.values`.
pub fn values(rules: [Rule], last: Matches) -> List<u16> {
  // Every value is the one that the plain definition gives, however the cores take turns.
  claim if succeeds { result.size == last + 1 and are_values(rules, result) }

  // It only refuses a game at the first heap whose value is above 65,535.
  claim if fails Overflow { heap } { heap <= last and overflows_at(rules, heap) }

  values_with(rules, last, min(cores.count() - 1, most_helpers), first_shared_heap)
}

fn values_with(rules: [Rule], last: Matches, helpers: Size, from_heap: Matches) -> List<u16> {
  if helpers == 0 or last < from_heap or not rules.any(rule => rule.outcome.is_split) {
    return grundy.values(rules, last)
  }

  with Helpers = cores.Crew<Size>.new(helpers), Jobs = Board.new() {
    cores.with_threads(Helpers, () => lead(rules, last, helpers, from_heap), _ => help(last))
  }
}

fn lead(rules: [Rule], last: Matches, helpers: Size, from_heap: Matches) -> List<u16> {
  claim if succeeds { result.size == last + 1 and are_values(rules, result) }
  claim if fails Overflow { heap } { heap <= last and overflows_at(rules, heap) }

  var searcher = Searcher.new(), shared_values: Size? = none
  solved = grundy.solve(rules, last, (request, edit found) => {
    grundy.Request { block, group, known, parts } = request
    if block.known < from_heap { return searcher.search(block, group, parts, edit found) }
    if group == 0 {
      Jobs.open(News { block, values: known[(shared_values else 0)..block.known] })

      // If a helper can't be started, the others do its share.
      if shared_values is none {
        for helper in 0..helpers { _ = Helpers.start(helper) }
      }

      shared_values = known.size
    }

    collect(block, group, parts, edit searcher, edit found)
  }) catch overflow {
    Jobs.close()
    fail overflow
  }

  Jobs.close()
  solved
}

// Searches later groups while it waits for this one.
fn collect(
  block: Frozen<Block>,
  group: Size,
  parts: Parts,
  edit searcher: Searcher,
  edit found: Found,
) {
  proved require parts.holds(truth(block.rules), block.known)

  for _ in 0..leader_patience {
    match Jobs.collect(group, edit found) {
      :ready => return
      :meanwhile(ticket) if ticket.group == group => break
      :meanwhile(ticket) => {
        searcher.search(block, ticket.group, parts, edit found)
        Jobs.hand_in(ticket, found)
      }
      :pending => pause()
    }
  }

  searcher.search(block, group, parts, edit found)
}

fn help(last: Matches) {
  var searcher = Searcher.new(), parts = Parts.new([], last), found = Found()
  var current: Frozen<Block>? = none, round: Size = 0, idle_polls = 0
  loop {
    // A helper's parts are right for the block that it has.
    invariant if current is some(block) { parts.holds(truth(block.rules), block.known) }

    match take Jobs.next_job(round, current?.known else 0) {
      :catch_up(latest, news) => {
        news.record(current, edit parts)
        (round, current) = (latest, news.block)
      }
      :search(ticket) => {
        block = current else panic("a helper catches up before it searches")
        searcher.search(block, ticket.group, parts, edit found)
        Jobs.hand_in(ticket, found)
        idle_polls = 0
      }
      :wait if idle_polls < helper_patience => {
        idle_polls += 1
        pause()
      }
      :wait => if tasks.sleep(200us) is not :woke { return }
      :stop => return
    }
  }
}

// Keeps off the board's lock for a moment, without giving up the core.
fn pause() {
  for _ in 0..20 { _ = Clock.monotonic() }
}

// A block, and the values of the last heaps before it.
type News { block: Frozen<Block>, values: List<u16> }
  claim @values.size <= @block.known
  claim @values == truth(@block.rules)[@block.known - @values.size..@block.known]

// Whether its values start just where those before the earlier block end, in the same game.
fn News.follows(self, earlier: Frozen<Block>?) -> Bool {
  first = @block.known - @values.size
  if earlier is some(block) {
    first == block.known and @block.rules == block.rules
  } else {
    first == 0
  }
}

fn News.record(self, earlier: Frozen<Block>?, edit parts: Parts) {
  require @follows(earlier)
  proved require if earlier is some(block) { parts.holds(truth(block.rules), block.known) }
  claim parts.holds(truth(@block.rules), @block.known)

  first = @block.known - @values.size
  for at, value in @values {
    invariant parts.holds(truth(@block.rules), first + at)

    parts.record(first + at, value)
  }
}

fn News.add(edit self, later: News) {
  require later.follows(@block)

  @block = later.block
  @values.extend(later.values)
}

// Each block that's opened is a new round.
data Ticket { round: Size, group: Size }
type Job = catch_up(round: Size, News) | search(Ticket) | wait | stop
type Collected = ready | meanwhile(Ticket) | pending

type Slot { ticket: Ticket? = none, found: Found = Found() }

type Board {
  round: Size = 0,

  // The open block, with every value before it. It's none once the leader has finished.
  news: News? = none,
  next_group: Size = 0,
  awaited_group: Size = 0,

  // A ring of the groups that have been handed in.
  slots: List<Slot>,
}

fn Board.new() -> Board { Board { slots: List.filled(most_groups_ahead, Slot {}) } }

fn Board.open(edit self, take news: News) {
  @round += 1
  (@next_group, @awaited_group) = (0, 0)
  if edit @news is some(all) { all.add(news) } else { @news = news }
}

fn Board.close(edit self) { @news = none }

fn Board.collect(edit self, group: Size, edit found: Found) -> Collected {
  @awaited_group = group
  slot = @slots[group % most_groups_ahead]
  if slot.ticket == (Ticket { round: @round, group }) {
    found.copy_from(slot.found)
    return :ready
  }

  if @next_ticket() is some(ticket) { :meanwhile(ticket) } else { :pending }
}

// The helper has the block of this round, and the values of the heaps below `known`.
fn Board.next_job(edit self, round: Size, known: Size) -> Job {
  all = @news else return :stop
  if round < @round {
    return :catch_up(@round, News { block: all.block, values: all.values[known..] })
  }

  if @next_ticket() is some(ticket) { :search(ticket) } else { :wait }
}

fn Board.next_ticket(edit self) -> Ticket? {
  groups = try @news?.block.groups()
  if @next_group >= min(groups, @awaited_group + most_groups_ahead) { return none }
  @next_group += 1
  Ticket { round: @round, group: @next_group - 1 }
}

// Ignores work that the leader has gone on without.
fn Board.hand_in(edit self, ticket: Ticket, found: Found) {
  if ticket.round < @round or ticket.group < @awaited_group { return }
  edit slot = @slots[ticket.group % most_groups_ahead]
  slot.ticket = ticket
  slot.found.copy_from(found)
}
