// A memory of how far above their minimums the stretches are, at each of a list of checks.
//
// One figure for each stretch would take too much room, and with one for the whole canal, a busy
// branch would hide the water on all of the others. So there's one for each zone, which is a run of
// stretches with no fork in it, or several runs if the canal has many.
import ./canal { Canal }

const max_zones = 16

// The figures are in millilitres a second.
pub type Spare {
  pub readonly network: ProofOnly<Canal>,
  pub readonly checks: Size,
  by_zone: List<List<Int>>,
  zone_of: List<Int>,             // by stretch
  zones_below: List<List<Bool>>,  // For each stretch, marks on the zones that it feeds.
}
  claim @zone_of.size == @network.stretches.size and @zones_below.size == @zone_of.size
  claim every figures in @by_zone { figures.size == @checks }
  claim every zone in @zone_of { 0 <= zone < @by_zone.size }
  claim every top, marks in @zones_below {
    marks.size == @by_zone.size and every at, zone in @zone_of {
      if @network.feeds(top, at) { marks[zone] }
    }
  }

pub spec fn Spare.at(self, stretch: Int, check: Int) -> Int {
  require 0 <= stretch < @network.stretches.size and 0 <= check < @checks

  @by_zone[@zone_of[stretch]][check]
}

// Numbers the runs of stretches between forks.
fn runs_of(network: Canal) -> List<Size> {
  claim result.size == network.stretches.size

  var runs = List<Size>(), count = 0
  for stretch in network.stretches {
    if stretch.parent is some(parent)
        and network.stretches.count(other => other.parent == parent) == 1 {
      runs.push(runs[parent])
    } else {
      runs.push(count)
      count += 1
    }
  }

  runs
}

fn zones_fed(network: Canal, zone_of: [Int], zones: Size, top: Size) -> List<Bool> {
  require zone_of.size == network.stretches.size
  claim result.size == zones
  claim every at, zone in zone_of {
    if network.feeds(top, at) { 0 <= zone < zones and result[zone] }
  }

  var marks = List.filled(zones, false)
  for at, is_below in network.downstream_of(top) {
    if is_below { marks[zone_of[at]] = true }
  }

  marks
}

// Every figure starts at 0.
pub fn Spare.new(network: Canal, checks: Size) -> Spare {
  claim identical(result.network, network) and result.checks == checks
  claim every stretch in 0..network.stretches.size {
    every check in 0..checks { result.at(stretch, check) == 0 }
  }

  runs = runs_of(network)
  count = (runs.max() else 0) + 1
  zones = min(count, max_zones)
  zone_of = runs.map(run => run * zones / count)
  Spare {
    network: proof_only(network),
    checks,
    by_zone: List.filled(zones, List.filled(checks, 0)),
    zones_below: List.filled_by(runs.size, top => zones_fed(network, zone_of, zones, top)),
    zone_of,
  }
}

fn lower(edit figures: List<Int>, first: Int, end: Int, amount: Int) {
  require 0 <= first and end <= figures.size
  claim figures.size == (old figures).size
  claim every i in 0..figures.size {
    figures[i] == (old figures)[i] - if first <= i < end { amount } else { 0 }
  }

  for i in first..end { figures[i] -= amount }
}

fn raise(edit figures: List<Int>, first: Int, end: Int, floor: Int) {
  require 0 <= first and end <= figures.size
  claim figures.size == (old figures).size
  claim every i in 0..figures.size {
    figures[i] == (old figures)[i] or (first <= i < end and figures[i] == floor)
  }

  for i in first..end { figures[i] = max(figures[i], floor) }
}

// Takes a draw off the figures at and below the stretch `top`, from the check `first` to `end`.
pub fn Spare.spend(edit self, top: Size, first: Int, end: Int, draw: Int) {
  proved require top < @network.stretches.size
  proved require 0 <= first and end <= @checks and draw >= 0
  claim identical(@network, old @network) and @checks == old @checks
  claim every at in 0..@network.stretches.size {
    every i in 0..@checks {
      @at(at, i)
        <= (old self).at(at, i)
          - if first <= i < end and @network.feeds(top, at) { draw } else { 0 }
    }
  }

  for zone in 0..@by_zone.size {
    invariant @by_zone.size == (old @by_zone).size and every z, figures in @by_zone {
      figures.size == @checks and every i in 0..@checks {
        figures[i]
          == (old @by_zone)[z][i]
            - if z < zone and @zones_below[top][z] and first <= i < end { draw } else { 0 }
      }
    }

    if @zones_below[top][zone] { lower(edit @by_zone[zone], first, end, draw) }
  }
}

// Notes that each stretch is at least its `surplus` above its minimum, from `first` to `end`.
pub fn Spare.note(edit self, surplus: [Int], first: Int, end: Int) {
  proved require surplus.size == @network.stretches.size
  proved require 0 <= first and end <= @checks
  claim identical(@network, old @network) and @checks == old @checks
  claim every at in 0..surplus.size {
    every i in 0..@checks {
      @at(at, i) == (old self).at(at, i) or (first <= i < end and @at(at, i) <= surplus[at])
    }
  }

  var least = List.filled(@by_zone.size, Int.max_value())
  for at, zone in @zone_of {
    invariant least.size == @by_zone.size
      and every done in 0..at { least[@zone_of[done]] <= surplus[done] }

    if surplus[at] < least[zone] { least[zone] = surplus[at] }
  }

  for zone in 0..@by_zone.size { raise(edit @by_zone[zone], first, end, least[zone]) }
}

// A run of checks, and the one among them that has the `lowest` figure.
pub data Doubt { first: Int, end: Int, lowest: Int, figure: Int }

spec fn is_within(doubt: Doubt?, from: Int, until: Int) -> Bool {
  if doubt is some(run) { from <= run.first <= run.lowest < run.end <= until }
}

pub spec fn has_check(doubt: Doubt?, check: Int) -> Bool {
  doubt is some(run) and run.first <= check < run.end
}

// Makes `doubt` take in each of the checks `from` to `until` whose figure is under `draw`.
fn widen(edit doubt: Doubt?, figures: [Int], draw: Int, from: Int, until: Int) {
  proved require 0 <= from and until <= figures.size and is_within(doubt, from, until)
  claim is_within(doubt, from, until)
  claim every i in from..until {
    if has_check(old doubt, i) or figures[i] < draw { has_check(doubt, i) }
  }

  for i in from..until {
    figure = figures[i]
    if figure >= draw { continue }
    var run = doubt else Doubt { first: i, end: i + 1, lowest: i, figure }
    (run.first, run.end) = (min(run.first, i), max(run.end, i + 1))
    if figure < run.figure { (run.lowest, run.figure) = (i, figure) }
    doubt = run
  }
}

// Among the checks `from` to `until`, those where a figure at or below `top` is under `draw`.
pub fn Spare.in_doubt(self, top: Size, draw: Int, from: Int, until: Int) -> Doubt? {
  proved require top < @network.stretches.size
  proved require 0 <= from and until <= @checks
  claim if result is some(run) { from <= run.first <= run.lowest < run.end <= until }
  claim every at in 0..@network.stretches.size {
    every i in from..until {
      if @network.feeds(top, at) and @at(at, i) < draw { has_check(result, i) }
    }
  }

  var doubt: Doubt? = none
  for zone, figures in @by_zone {
    invariant is_within(doubt, from, until) and every z in 0..zone {
      every i in from..until {
        if @zones_below[top][z] and @by_zone[z][i] < draw { has_check(doubt, i) }
      }
    }

    if @zones_below[top][zone] { widen(edit doubt, figures, draw, from, until) }
  }

  doubt
}
