// Works out the chance of every event, with a shared cause counted as one event.
//
// Going gate by gate is only right if each gate's causes are independent, and they are once it's
// settled which shared events occur. So on reaching a shared event that's still open, the work
// splits into two cases, which are weighted by that event's odds. A group has at most 2^n cases for
// n shared events, and also for n inputs, since no way for those to turn out is in two cases.
import ./chance { Chance }
import ./groups { Member, split }
import ./real { Real, one, zero }
import ./repeats { detect }
import ./tree { Logic, Tree }
import ./votes { Odds, Vote }

// `chances` has an item for each event. `gains` has how much the top fault's chance would fall if
// an event never happened, for each failure and each branch that shares no cause with the rest.
pub data Solution { chances: List<Real>, gains: Map<Size, Real> }

pub data TooTangled {}

// Work is counted and not timed, so that every machine refuses the same trees. A step is one look
// at a cause, and the other costs were measured against that.
const steps_per_visit = 20
const steps_per_split = 60
const steps_per_voter = 500
const steps_per_count = 20

// This has to be enough for any 20 failures and 100 gates, which have at most 6,950 causes in all.
// Each of the 2^20 ways for those to fail costs at most 9,410 steps to visit and split them. A case
// with n open causes covers 2^n ways, so each way adds at most 4,475 for links and 4,940 for votes.
pub const max_steps = 20_000_000_000

// What the case in hand says of an event. `counts_as` is for `count_present_and_open`.
table State | counts_as: Int {
  absent    | 0
  present   | 1
  open      | 1 << 32
}

// How much a cause sways its effect, in the case in hand.
data Link { cause: Size, effect: Size, sway: Real }

// All the lists but `links` have an item for each event.
type Solver {
  states: List<State>,
  odds: List<Odds>,     // Of an open event, in the case in hand.
  chances: List<Real>,  // Added up over the cases.
  sways: List<Real>,    // How much the chance of the group's head moves with this event's.
  links: List<Link> = [],
  steps_left: Int,
}

// `given` has the chance of each failure.
pub fn solve(tree: Tree, given: [Chance], steps: Int = max_steps) -> Solution {
  require given.size == tree.failure_count()

  size = tree.events.size
  var solver = Solver {
    states: List.filled(size, State.absent),
    odds: List.filled(size, Odds.of(0)),
    chances: List.filled(size, zero),
    sways: List.filled(size, zero),
    steps_left: steps,
  }

  for failure, chance in given { solver.make_input(failure, Odds.of(chance)) }

  repeats = detect(tree)
  groups = split(tree, repeats)
  for group in groups {
    odds = solver.explore(group.members, one)
    solver.make_input(group.head, odds)
  }

  // An input only sways the top fault by way of its group's head.
  Solver { chances, sways, .. } = take solver
  var on_top = List.filled(size, one), gains = Map<Size, Real>()
  for group in reverse groups {
    for input in group.inputs {
      on_top[input] = sways[input].times(on_top[group.head])
      gains[input] = chances[input].times(on_top[input])
    }
  }

  // Only a gate's first twin was worked out.
  Solution { chances: List.filled_by(size, event => chances[repeats.drawn_event(event)]), gains }
}

// Even an input that's certain stays open, since its share depends on what happens without it.
fn Solver.make_input(edit self, event: Size, odds: Odds) {
  @states[event] = if odds.yes.is_zero() { :absent } else { :open }
  @odds[event] = odds
  @chances[event] = odds.yes
  @sways[event] = zero
}

// Goes through the rest of a group's members, in a case whose own chance is `weight`, and returns
// the odds of the group's head in that case.
fn Solver.explore(edit self, members: [Member], weight: Real) -> Odds {
  first_link = @links.size
  var at = 0
  loop {
    @spend(steps_per_visit)
    member = members[at]
    if member.gate is some(gate) { @work_out(member.event, gate, weight) }
    if at == members.size - 1 or (member.is_shared and @states[member.event] == :open) { break }
    at += 1
  }

  (event, rest) = (members[at].event, members[at + 1..])
  odds = match @states[event] {
    :absent => Odds { yes: zero, no: one }
    :present => Odds { yes: one, no: zero }
    :open => if rest.is_empty() { @odds[event] } else { @explore_both(event, rest, weight) }
  }

  // The gates that were worked out here now have all their sway, and pass it on to their causes.
  if rest.is_empty() { @sways[event] = weight }
  for link in reverse @links[first_link..] {
    @sways[link.cause] = @sways[link.cause].plus(@sways[link.effect].times(link.sway))
  }

  @links.truncate(first_link)
  odds
}

// Explores the case in which a shared event occurs, and the one in which it doesn't.
fn Solver.explore_both(edit self, event: Size, rest: [Member], weight: Real) -> Odds {
  @spend(steps_per_split)
  Odds { yes, no } = @odds[event]
  @states[event] = :present
  with_it = @explore(rest, weight.times(yes))
  @states[event] = :absent
  without_it = @explore(rest, weight.times(no))
  @states[event] = :open

  @sways[event] = @sways[event].plus(weight.times(with_it.yes.distance_to(without_it.yes)))
  Odds {
    yes: yes.times(with_it.yes).plus(no.times(without_it.yes)),
    no: yes.times(with_it.no).plus(no.times(without_it.no)),
  }
}

// The shared causes are settled by now, so those that are still open are independent.
fn Solver.work_out(edit self, event: Size, gate: Logic, weight: Real) {
  @spend(gate.causes.size)
  (present, open) = @count_present_and_open(gate.causes)
  if present >= gate.needed {
    @states[event] = :present
    @chances[event] = @chances[event].plus(weight)
  } else if present + open < gate.needed {
    @states[event] = :absent
  } else {
    odds = @vote(event, gate.causes, gate.needed - present)
    @states[event] = :open
    @odds[event] = odds
    @chances[event] = @chances[event].plus(weight.times(odds.yes))
    @sways[event] = zero
  }
}

// A tangled tree spends most of its time in this loop, so one sum keeps both counts: the present
// causes in its low 32 bits, and the open ones above those. With a sum for each, the densest tree
// of 20 failures takes half as long again.
inline fn Solver.count_present_and_open(self, causes: [Size]) -> (Int, Int) {
  var counts = 0
  for cause in causes { counts += @states[cause].counts_as }
  (counts % State.open.counts_as, counts / State.open.counts_as)
}

// Returns the odds that `needed` of an event's open causes occur, and links each of them to it.
fn Solver.vote(edit self, effect: Size, causes: [Size], needed: Size) -> Odds {
  @spend(steps_per_visit + causes.size)
  first_link = @links.size
  for cause in causes {
    if @states[cause] == :open { @links.push(Link { cause, effect, sway: one }) }
  }

  voters = @links.size - first_link
  if voters == 1 { return @odds[@links[first_link].cause] }

  @spend(steps_per_voter * voters + steps_per_count * needed * (voters - needed + 1))
  Vote { odds, sways } = Vote.of(@links[first_link..].map(link => @odds[link.cause]), needed)
  for at, sway in sways { @links[first_link + at].sway = sway }
  odds
}

fn Solver.spend(edit self, steps: Int) {
  if steps > @steps_left { fail TooTangled {} }
  @steps_left -= steps
}
