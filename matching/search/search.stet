// Backtracks among the look-alikes that narrowing can't tell apart.

import splitmix
import ../input/problem { Problem }
import ./budget { Budget }
import ./links { Links }
import ./narrowing { Candidates }
import ./partition { Mark }

// `found` has the actual row for each expected row.
pub type Verdict = found(List<Int>) | impossible | out_of_budget

// An expected node whose candidates are being tried, and the state to try each one from.
type Choice {
  node: Int,
  tried: Int = 0,
  mark: Mark,
  next_task: Int?,
  task_count: Int,
  loose_pairs: Int,
}

// A node that may still need a choice, and the task that comes after it. The tasks form a stack
// whose popped entries stay in place, so a Choice can restore it from two numbers.
type Task { node: Int, next: Int? }

type Search {
  candidates: Candidates,
  choices: List<Choice> = [],
  tasks: List<Task> = [],
  next_task: Int? = none,
  // How many pairs that guesses have settled have more links on the actual side than the expected.
  loose_pairs: Int = 0,
  progress: Progress = :guessing,
  // The work so far. A Search is never told the budget, so that can stop it but can't steer it.
  steps: Size = 0,
}

type Progress = guessing | settled | ruled_out

// How a search ends if nothing stops it, and the least budget that lets it make all its guesses.
pub data Ending { verdict: Verdict, budget_needed: Int }

pub fn find_match(problem: Problem, edit budget: Budget) -> Verdict {
  claim if result is :out_of_budget { budget.is_spent() }

  // A budget decides whether there's a verdict, and never what it is.
  claim if search_to_the_end(problem) returns ending {
    result
      == if old budget.left < ending.budget_needed { Verdict.out_of_budget } else { ending.verdict }
  }

  claim if result is not :out_of_budget { search_to_the_end(problem) returns _ }

  var search = Search.start(problem) else return :impossible
  spec var guesses = 0
  while search.progress is :guessing and search.steps < budget.left {
    invariant guesses >= 0
      and identical(search, search_to_the_end.given(problem).after(guesses).search)
    invariant search_to_the_end.given(problem).after(guesses).budget_needed <= budget.left

    search.guess()
    spec guesses += 1
  }

  prove if search.progress is :guessing and search_to_the_end(problem) returns _ {
    every n in guesses + 1..search_to_the_end.given(problem).passes() + 1 {
      search_to_the_end.given(problem).after(n).budget_needed > budget.left
    }
  }

  budget.spend(search.steps)
  search.verdict(problem)
}

// The search with no limit. It's what claims and tests measure `find_match` against.
pub fn search_to_the_end(problem: Problem) -> Ending {
  claim result.verdict is not :out_of_budget

  var search = Search.start(problem) else return Ending { verdict: :impossible, budget_needed: 0 }
  var budget_needed = 0
  while search.progress is :guessing {
    budget_needed = max(budget_needed, search.steps + 1)
    search.guess()
  }

  Ending { verdict: search.verdict(problem), budget_needed }
}

// Returns none if narrowing shows that there's no match.
fn Search.start(problem: Problem) -> Search? {
  var search = Search { candidates: try Candidates.narrowed(Links(problem)) }

  // Rows that refer to others are taken first. A guess at one settles the rows that it refers to,
  // while a guess at those may not be tested until much later.
  nodes = List.filled_by(problem.expected.size, node => node)
  for node in nodes.sorted_by(node => search.candidates.links.count_from(node)) {
    search.add_task(node)
  }

  if not search.open_choice() { search.progress = :settled }
  search
}

// Tries one candidate, and gets ready to try the next.
fn Search.guess(edit self) {
  if @try_next_candidate() {
    if not @open_choice() { @progress = :settled }
  } else if not @backtrack() {
    @progress = :ruled_out
  }
}

fn Search.verdict(self, problem: Problem) -> Verdict {
  partition = @candidates.partition
  match @progress {
    :guessing => :out_of_budget
    :ruled_out => :impossible
    :settled => :found(List.filled_by(problem.expected.size, node => {
      partition.actual_in(partition.group_of(node))[0] - partition.side_size
    }))
  }
}

// Opens a choice for the next node that's unsettled, or returns false if there's none.
fn Search.open_choice(edit self) -> Bool {
  while @next_task is some(at) and @candidates.partition.is_settled(@tasks[at].node) {
    @next_task = @tasks[at].next
    @steps += 1
  }

  at = @next_task else return false
  @drop_finished_choices(at)
  mark = @candidates.partition.mark()
  @choices.push(Choice {
    node: @tasks[at].node,
    mark,
    next_task: at,
    task_count: @tasks.size,
    loose_pairs: @loose_pairs,
  })

  true
}

// Makes final the choices that could never be to blame for a later dead end. Without this, one
// fault among n separate look-alike orders would have the search try all n! arrangements of the
// rest.
//
// Once a choice's tasks are all done, the nodes settled since it have no link to an unsettled one.
// If no pair is loose, then their partners are an exact copy of them, and have none either. Any
// match that used those partners for other nodes could swap the two, so no match is lost.
fn Search.drop_finished_choices(edit self, next_task: Int) {
  while @choices.last() is some(choice)
      and next_task < choice.task_count
      and @loose_pairs == choice.loose_pairs {
    _ = @choices.pop()
  }
}

// Goes back to the latest choice that has a candidate left, or returns false if none has.
fn Search.backtrack(edit self) -> Bool {
  while @choices.last() is some(choice) {
    @candidates.undo(choice.mark)
    @tasks.truncate(choice.task_count)
    @next_task = choice.next_task
    @loose_pairs = choice.loose_pairs
    group = @candidates.partition.group_of(choice.node)
    if choice.tried < @candidates.partition.pair_count(group) { return true }
    _ = @choices.pop()
  }

  false
}

fn Search.try_next_candidate(edit self) -> Bool {
  edit choice = @choices[@choices.size - 1]
  node = choice.node
  options = @candidates.partition.actual_in(@candidates.partition.group_of(node))

  // If every node began with the first candidate, those that suit none would collect there.
  first = Int(splitmix.mix(u64(node)) % u64(options.size))
  partner = options[(first + choice.tried) % options.size]
  choice.tried += 1

  steps_before = @candidates.steps
  settled_before = @candidates.partition.settled.size
  is_possible = @candidates.assume(node, partner)
  @steps += @candidates.steps - steps_before
  if is_possible { @visit_settled(settled_before) }
  is_possible
}

// Puts the neighbors of newly settled nodes first, so that a wrong guess is found out before
// unrelated guesses are stacked on top of it.
fn Search.visit_settled(edit self, from: Int) {
  for at in from..@candidates.partition.settled.size {
    group = @candidates.partition.settled[at]
    node = @candidates.partition.expected_in(group)[0]
    partner = @candidates.partition.actual_in(group)[0]
    link_count = @candidates.links.by_node[node].size
    if @candidates.links.by_node[partner].size != link_count { @loose_pairs += 1 }
    for end in 0..link_count { @add_task(@candidates.links.by_node[node][end].node) }
  }
}

fn Search.add_task(edit self, node: Int) {
  if @candidates.partition.is_settled(node) { return }
  @tasks.push(Task { node, next: @next_task })
  @next_task = @tasks.size - 1
}
