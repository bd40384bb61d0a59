// The flock is as stressed as its most frightened animal, so a calm majority can't hide one.
import ./scoring { Percent }

pub type Gauge { pub readonly now: Percent, pub readonly peak: Percent }
  claim @now <= @peak

pub fn Gauge.new() -> Gauge { Gauge { now: 0, peak: 0 } }

pub fn Gauge.record(edit self, frights: [Percent]) {
  claim every fright in frights { fright <= @now }
  claim @now == 0 or frights.has(@now)

  // Letting them settle afterward doesn't wipe out a fright.
  claim @peak == max(old @peak, @now)

  @now = frights.max() else 0
  @peak = max(@peak, @now)
}
