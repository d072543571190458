// Gives every booth its judges by a minimum-cost flow, with no thought for links.
//
// Each unit of flow is one visit. It goes from the source to a booth, on to a judge, and so to the
// sink. To reach a judge who doesn't know the subject, it has to pass the booth's toll. Judges who
// share a quota share a way to the sink.
import graph
import random
import ./choices { Choice, covers, is_within_rules }
import ./draft { Draft, Visit }
import ./request { Request }

pub type Staffing =
  | staffed(Draft)
  | short(List<Bool>)  // Flags some booths that together need more visits than they can get.

// The most visits that these judges may make between them.
pub data Quota { judges: List<Int>, visits: Int }

const source = 0
const sink = 1

// Any seed would do. A fixed one makes the same roster give the same plan.
const seed = 1

type FlowProblem {
  booth_count: Size,
  judge_count: Size,
  edges: List<(Int, Int)> = [],
  capacities: List<u32> = [],
  costs: List<u32> = [],
  demand: Int = 0,
}

fn FlowProblem.booth_node(self, booth: Int) -> Int { 2 + @judge_count + booth }
fn FlowProblem.toll_node(self, booth: Int) -> Int { @booth_node(booth) + @booth_count }
fn FlowProblem.quota_node(self, quota: Int) -> Int { @toll_node(@booth_count) + quota }
fn judge_node(judge: Int) -> Int { 2 + judge }

// Returns the visit that flow along this edge stands for, if it stands for one.
fn FlowProblem.visit_along(self, edge: Size) -> Visit? {
  (from, to) = @edges[edge]
  judge = to - judge_node(0)
  if not 0 <= judge < @judge_count { return none }
  Visit { judge, booth: (from - @booth_node(0)) % @booth_count }
}

fn FlowProblem.connect(edit self, from: Int, to: Int, capacity: Int, cost: Int = 0) {
  @edges.push((from, to))
  @capacities.push(u32(capacity))
  @costs.push(u32(cost))
}

// A toll costs more than any visit adds to a judge's load, so expertise comes first.
fn FlowProblem.toll(self) -> Int { @booth_count + 1 }

// Keeping the earlier plan comes before both. A chain of handovers passes each judge and booth at
// most once, so it can never save as much as one added visit costs.
fn FlowProblem.addition_cost(self) -> Int { (2 * min(@booth_count, @judge_count) + 1) * @toll() }

// The last judge through pays double, because that leaves the booth with no expert, unless one has
// been.
fn FlowProblem.add_booth(edit self, booth: Int, vacancies: Int, has_had_expert: Bool) {
  if vacancies == 0 { return }
  toll = @toll()
  @demand += vacancies
  @connect(source, @booth_node(booth), vacancies)
  @connect(@booth_node(booth), @toll_node(booth), vacancies - 1, toll)
  @connect(@booth_node(booth), @toll_node(booth), 1, if has_had_expert { toll } else { 2 * toll })
}

// Each visit costs a judge more than the one before it, which spreads the load.
fn FlowProblem.add_judge(edit self, judge: Int, load: Int, most: Int, outlet: Int) {
  for before in load..most { @connect(judge_node(judge), outlet, 1, before) }
}

// Adds to the required visits until every booth has its judges. Of the ways to do that, it picks
// one that drops the fewest earlier visits, then one with the best subject matches, and then one
// with the most even load. The tolls take no account of required visits that aren't done, so with
// one of those a booth's last expert may be overvalued.
pub fn staff(request: Request, choices: [List<Choice>], quotas: [Quota] = []) -> Staffing {
  proved require covers(request.roster, choices) and is_within_rules(request.roster, choices)
  require quotas.all(quota => quota.judges.all(judge => 0 <= judge < request.roster.judges.size))
  claim if result is :short(booths) { booths.size == request.roster.booths.size }

  // Linking's proof starts from this. It can't be proved, since `graph` claims nothing of a flow's
  // amounts.
  tested claim if result is :staffed(draft) { draft.staffs(request.roster) }

  Request { roster, history, matches, .. } = request
  booth_count = roster.booths.size
  judge_count = roster.judges.size
  var draft = Draft.new(booth_count, judge_count)
  var problem = FlowProblem { booth_count, judge_count }

  // Ties go to whoever is offered first. Offering the judges in a new order for each booth mixes
  // the panels, where a fixed order would send the same few around together.
  var rng = random.new(seed), order = List.filled_by(judge_count, judge => judge)
  for booth, details in roster.booths {
    rng.shuffle(edit order)
    for judge in order {
      from = if matches[judge][booth] {
        problem.booth_node(booth)
      } else {
        problem.toll_node(booth)
      }

      match choices[judge][booth] {
        :open => {
          cost = if history.is_added(judge, booth) { problem.addition_cost() } else { 0 }
          problem.connect(from, judge_node(judge), 1, cost)
        }
        :required => draft.add(Visit { judge, booth })
        :banned => {}
      }
    }

    // A capacity has to fit in a u32, and one judge too many is as hopeless as any larger number.
    vacancies = min(details.judges_needed, judge_count + 1) - draft.panels[booth].size
    has_had_expert =
      draft.panels[booth].any(judge => matches[judge][booth] and history.is_done(judge, booth))
    problem.add_booth(booth, vacancies, has_had_expert)
  }

  var outlets = List.filled(judge_count, sink)
  for at, quota in quotas {
    for judge in quota.judges { outlets[judge] = problem.quota_node(at) }
    required = quota.judges.sum(judge => draft.rounds[judge].size)
    problem.connect(problem.quota_node(at), sink, max(quota.visits - required, 0))
  }

  for judge, details in roster.judges {
    problem.add_judge(
      judge,
      draft.rounds[judge].size,
      min(details.limit, booth_count),
      outlets[judge],
    )
  }

  network = graph.Network.from_edges(problem.quota_node(quotas.size), problem.edges)
    else panic("the roster has more pairs of a judge and a booth than a network can hold")
  flow = network.min_cost_flow(source, sink, problem.capacities, problem.costs, problem.demand)
  if flow.total < problem.demand {
    return :short(
      List.filled_by(booth_count, booth => flow.is_source_side[problem.booth_node(booth)])
    )
  }

  for edge, amount in flow.edge_flows {
    if amount > 0 and problem.visit_along(edge) is some(visit) { draft.add(visit) }
  }

  :staffed(draft)
}
