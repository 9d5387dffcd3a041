// How much difference a lighter load makes to one length of pipe, after rounding.
part of pipes

// A load is light up to here, where it takes less than 2% of the drive, and heavy above it.
const light_limit = 6000

// With every valve open, no load is more than this.
const heavy_limit = 26_400

// Rounding takes at most 1 off the true gap between the pressures that two loads leave.
proof fn pressure_gap(light: Int, heavy: Int) {
  require 0 <= light <= heavy

  spec gap = exact_pressure_left(light) - exact_pressure_left(heavy)
  spec below = pipe * pipe + heavy * heavy
  claim (gap + 1) * below * below >= pipe * pipe * pipe * pipe * (heavy * heavy - light * light)

  spec smaller = pipe * pipe + light * light
  mul_monotonic(pipe * pipe * pipe * pipe, (exact_pressure_left(light) + 1) * smaller, below)
  mul_monotonic(exact_pressure_left(heavy) * below, pipe * pipe * pipe * pipe, smaller)
  mul_monotonic(smaller, below, (gap + 1) * below)
}

proof fn light_pressure_gap(light: Int, heavy: Int) {
  require 0 <= light <= heavy <= light_limit

  spec gap = exact_pressure_left(light) - exact_pressure_left(heavy)
  claim 1000 * (gap + 1) >= 933 * (heavy * heavy - light * light)

  pressure_gap(light, heavy)
  spec below = pipe * pipe + heavy * heavy
  spec most = pipe * pipe + light_limit * light_limit
  prove light * light <= heavy * heavy
  mul_monotonic(below * below, most * most, gap + 1)
}

// A square root grows by `step` when its square grows by enough.
proof fn root_grows(low: Int, high: Int, step: Int, most_root: Int) {
  require 0 <= low <= most_root * most_root, 0 <= step, 0 <= most_root
  require high >= low + step * (2 * most_root + step)

  claim high.isqrt() >= low.isqrt() + step

  spec root = low.isqrt()
  prove root <= most_root
}

// Nearly all of a cut in a light load is felt at the other end of its pipe.
proof fn light_cut_carries_upstream(load: Int, cut: Int) {
  require 60 <= cut <= 200, cut <= load <= light_limit

  claim exact_through(load - cut) <= exact_through(load) - (cut - 14)

  spec rest = load - cut
  light_pressure_gap(rest, load)
  prove exact_pressure_left(rest) >= pipe * pipe - rest * rest
  root_grows(
    pipe * pipe - exact_pressure_left(rest),
    pipe * pipe - exact_pressure_left(load),
    cut - 14,
    rest,
  )
}

proof fn light_cut_raises_share(load: Int) {
  require 1250 <= load <= light_limit

  claim exact_share(load - 200) >= exact_share(load) + 6

  root_grows(exact_pressure_left(load), exact_pressure_left(load - 200), 6, pipe)
}

proof fn heavy_cut_raises_share(load: Int, cut: Int) {
  require 60 <= cut <= 200, light_limit <= load <= heavy_limit

  claim exact_share(load - cut) >= exact_share(load) + cut / 6

  spec gap = exact_pressure_left(load - cut) - exact_pressure_left(load)
  spec below = pipe * pipe + load * load
  pressure_gap(load - cut, load)

  // Over the range of heavy loads, each unit of the cut leaves at least 10,800 more of the
  // pressure.
  mul_monotonic(10_800 * below * below, pipe * pipe * pipe * pipe * (2 * load - cut), cut)
  prove (gap + 1) * (below * below) >= 10_800 * cut * (below * below)
  prove gap + 1 >= 10_800 * cut
  root_grows(exact_pressure_left(load), exact_pressure_left(load - cut), cut / 6, pipe)
}
