// Shares out the period's time among the sweeps.

// Totals count time in 32 bits, which is 136 years.
pub type Seconds = u32

// The time that the totals and the gauge readings are for. `from` is in seconds since 1970.
pub data Period { from: Int, length: Seconds } where length > 0

// Returns how much of the period each sweep stands for, given their times in order. A sweep holds
// until the next one, but for no more than `longest`, so an outage is left as a gap.
pub fn shares(times: [Int], period: Period, longest: Seconds) -> List<Seconds> {
  require times.is_sorted()
  claim result.size == times.size
  claim result.sum() <= period.length
  claim every share in result { share <= longest }

  // No sweep's share runs on into the next one's.
  claim every index in 1..times.size { times[index - 1] + result[index - 1] <= times[index] }

  end = period.from + period.length
  var shares = List<Seconds>()
  for index, time in times {
    invariant shares.sum() <= max(min(times.get(index) else end, end) - period.from, 0)

    next = times.get(index + 1) else end
    from = max(time, period.from)
    to = min(time + longest, min(next, end))
    shares.push(if from < to { u32(to - from) } else { 0 })
  }

  shares
}
