// Looks for separate causes: several sources that fit nearly as well as the blamed ones that they'd
// replace, as with two failed runs in place of their common culture, or of the two cultures that
// they shared.
import ./diagnosis
import ./explanation { Explanation }
import ./farm { FarmOrder }
import ./look_alikes { LookAlikes }
import ./prices { Prices }
import ./search { Exchange }
import ./stand_in { StandIn }

// `moves` has each move that leads to the swap.
pub data Swap { replaced: List<Size>, causes: List<Cause>, moves: List<Move> }

// A source that a swap blames, and those that fit in its place, itself included.
pub data Cause { blamed: Size, candidates: List<Size> }

pub type Move = split(Size) | regroup(Size) | exchange(Exchange)

// Returns the swaps that fit within the margin and cast suspicion on something new, in the search's
// order. It leaves the explanation as it found it.
pub fn find(
  edit best: Explanation,
  look_alikes: [LookAlikes],
  stand_ins: Map<Size, List<StandIn>>,
  margin: Int,
) -> List<Swap> {
  suspects = Set.of(stand_ins.values().flat_map(candidates => stand_in.within(candidates, margin)))
  prices = Prices.of(best)
  least = best.total - margin
  var swaps = Map<List<Size>, Swap>(), suspected = copy suspects
  for move in moves(best, look_alikes) {
    trial = match move {
      :split(source) => search.split(edit best, source, prices, margin)
      :regroup(source) => search.regroup(edit best, source, prices, margin)
      :exchange(plan) => search.exchange(edit best, plan)
    }

    is_near = best.total >= least and trial.blamed.all(cause => best.worth(cause) > best.cost)
    if is_near and trial.blamed.size > 1 {
      blamed = trial.blamed.sorted()
      if edit swaps.get(blamed) is some(known) {
        known.moves.push(move)
      } else if blamed.any(cause => not suspected.has(cause)) {
        causes = candidates_for(edit best, blamed, suspects, prices, best.total - least)
        for cause in causes { suspected.extend(cause.candidates) }
        swaps[blamed] = Swap { replaced: trial.acquitted, causes, moves: [move] }
      }
    }

    best.undo(trial)
  }

  swaps.values()
}

// The simplest come first, since a plain split is the easiest to follow.
fn moves(best: Explanation, look_alikes: [LookAlikes]) -> List<Move> {
  others = best.reach.sources().filter(source => not best.blamed.has(source))
  plans = diagnosis.sides(best, look_alikes).flat_map(side => search.exchanges(best, side))
  best.blamed.keys().sorted().map(source => Move.split(source))
    + others.map(source => Move.regroup(source))
    + plans.map(plan => Move.exchange(plan))
}

// For each source that a trial blamed, finds those that fit in its place to within `slack`. Other
// suspects are left out, since they fit without the trial.
fn candidates_for(
  edit best: Explanation,
  blamed: [Size],
  suspects: Set<Size>,
  prices: Prices,
  slack: Int,
) -> List<Cause> {
  others = blamed.flat_map(cause => prices.competitors(best, cause, slack)).map(one => one.source)
  pool = Set.of(blamed + others.filter(other => not suspects.has(other)))
  stand_ins = stand_in.for_blamed(edit best, pool.keys())
  blamed.map(cause => Cause { blamed: cause, candidates: stand_in.within(stand_ins[cause], slack) })
}

// Puts swaps, and each one's causes, in the order that the report gives them in.
pub fn in_farm_order(take swaps: List<Swap>, look_alikes: [LookAlikes]) -> List<Swap> {
  for edit swap in swaps {
    swap.causes.sort_by(cause => look_alikes[cause.blamed].first().farm_order())
  }

  swaps.sorted_by(swap => swap.place(look_alikes))
}

// Splits come first, then regroupings and then exchanges. Each kind goes by its source.
data Place { kind_of_move: Int, source: FarmOrder }

Place is Ordered

// A swap takes the first place of any move that leads to it. An exchange doesn't start from one
// source, so it goes by the first of the causes, which have to be in order already.
fn Swap.place(self, look_alikes: [LookAlikes]) -> Place {
  places = @moves.map(move => {
    (kind_of_move, source) = match move {
      :split(blamed) => (0, blamed)
      :regroup(rival) => (1, rival)
      :exchange(_) => (2, @causes[0].blamed)
    }

    Place { kind_of_move, source: look_alikes[source].first().farm_order() }
  })

  places.min() else panic("some move led to the swap")
}
