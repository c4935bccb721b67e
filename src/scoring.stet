// Weighs a batch's inspection as evidence that something contaminated it.
//
// Any bag may spoil by ordinary bad luck, at the farm's loss rate. A contaminated batch loses a
// further share of its bags, which may be anything from a tenth to nine tenths. Points compare how
// likely the inspection is in the two cases. They're logarithms, so they add up across batches, and
// whole numbers, so that equal evidence gives exactly equal scores.
import ./bags { Tally }

const points_per_tenfold = 100.0
const contaminated_shares = [0.1, 0.2, 0.3, 0.4, 0.5, 0.6, 0.7, 0.8, 0.9]

// Before it has seen any bags, the estimate of the loss rate assumes that 1 in 50 spoils. That
// weighs as much as ten bags. Any more, and a farm with heavy losses would blame its oldest
// culture.
const assumed_spoiled = 0.2
const assumed_healthy = 9.8

// Losses above this have a cause, even if they're the same all over the farm.
const max_loss_rate = 1.0 / 3.0

pub type LossRate = F64 where 0.0 < it < 1.0

// Estimates ordinary losses, from bags that no source is suspected of spoiling.
pub fn loss_rate(bags: Tally) -> LossRate {
  spoiled = F64(bags.spoiled) + assumed_spoiled
  min(spoiled / (spoiled + F64(bags.healthy) + assumed_healthy), max_loss_rate)
}

pub fn typical_loss_rate() -> LossRate { loss_rate(Tally {}) }

// Returns a positive number if the batch looks contaminated, and a negative one if it looks clean.
pub fn points(batch: Tally, rate: LossRate) -> Int {
  claim if batch.spoiled == 0 and batch.healthy == 0 { result == 0 }

  if batch.inspected() == 0 { return 0 }
  log_ratios = contaminated_shares.map(share => {
    per_spoiled = (rate + (1.0 - rate) * share) / rate
    F64(batch.spoiled) * per_spoiled.ln() + F64(batch.healthy) * (1.0 - share).ln()
  })

  to_points(log_of_mean(log_ratios))
}

// Whatever is known of the bags that weren't inspected, it doesn't change a batch's points, or
// the estimate of ordinary losses that they're weighed against.
pub proof fn unknown_bags_are_ignored(a: Tally, b: Tally, rate: LossRate) {
  require a.spoiled == b.spoiled, a.healthy == b.healthy
  claim points(a, rate) == points(b, rate)
  claim loss_rate(a) == loss_rate(b)
  claim baseline(a, rate) == baseline(b, rate)
}

// How likely these bags are if all their losses are ordinary. An explanation's total is relative to
// this, so adding it lets explanations with different loss rates be compared.
pub fn baseline(bags: Tally, rate: LossRate) -> Int {
  spoiled = F64(bags.spoiled) + assumed_spoiled
  healthy = F64(bags.healthy) + assumed_healthy
  to_points(spoiled * rate.ln() + healthy * (1.0 - rate).ln())
}

// The points that a source needs before it's blamed. The more sources a farm has, the likelier it
// is that one looks bad by chance.
pub fn cost_of_blame(source_count: Size) -> Int {
  to_points((10.0 * F64(max(source_count, 1))).ln())
}

// The ratios themselves overflow for a large batch, so they're scaled by the largest.
fn log_of_mean(logs: [F64]) -> F64 {
  largest = logs.max_by(log => log) else panic("there's at least one share")
  largest + (logs.sum(log => (log - largest).exp()) / F64(logs.size)).ln()
}

fn to_points(natural_log: F64) -> Int {
  (points_per_tenfold * natural_log / 10.0.ln()).round().to_int()
    else panic("no farm has enough bags to overflow its points")
}
