// Lays out the picture of the balance over time. Positions are percentages of its width and height,
// from the top left corner.
import time { Date }

import ../reading/period { Period }
import ../reading/reading { Reading }
import ./entry { Entry, Status }
import ./report { Report }

pub data Point { x: F64, y: F64 }

pub data Span { left: F64, width: F64 }

// Some days that aren't verified. `status` is none for a gap, which has no transactions.
pub data Band { span: Span, status: Status? }

// Statements that overlap are in different lanes.
pub data Bar { key statement: Int, span: Span, lane: Int }

// Each of `runs` is an unbroken line of verified balances, from `lowest` to `highest` in cents.
pub data Timeline {
  period: Period,
  lowest: Int,
  highest: Int,
  runs: List<List<Point>> = [],
  bands: List<Band> = [],
  bars: List<Bar> = [],
}

// Returns none if there's no verified balance to draw.
pub fn timeline_of(report: Report) -> Timeline? {
  periods = report.readings.list.filter_map(reading => reading.period())
  balances =
    report.entries.filter_map(verified_balances).flat_map(((before, after)) => [before, after])
  var timeline = Timeline {
    period: Period {
      from: try periods.map(it => it.from).min(),
      to: try periods.map(it => it.to).max(),
    },
    lowest: min(0, try balances.min()),
    highest: max(0, try balances.max()),
  }

  gaps = report.findings.filter(it => it.kind == :gap).filter_map(it => it.row)
  timeline.runs = timeline.runs_of(report.entries, gaps)
  timeline.bands = timeline.bands_of(report.entries, gaps)
  timeline.bars = timeline.bars_of(report.readings.list)
  timeline
}

pub fn Timeline.y(self, cents: Int) -> F64 {
  100.0 * F64(@highest - cents) / F64(max(1, @highest - @lowest))
}

// The left edge of a day, or with an offset of 1, its right edge.
fn Timeline.x(self, date: Date, offset: F64 = 0.0) -> F64 {
  day_count = time.days_between(@period.from, @period.to) + 1
  100.0 * (F64(time.days_between(@period.from, date)) + offset) / F64(day_count)
}

fn Timeline.span(self, from: Date, to: Date) -> Span {
  left = @x(min(from, to))
  Span { left, width: @x(max(from, to), offset: 1.0) - left }
}

// The balances just before and just after the entry.
fn verified_balances(entry: Entry) -> (Int, Int)? {
  if entry.status != :verified { return none }
  after = (try entry.balance).units
  (after - entry.net(), after)
}

// The line steps up or down in the middle of each transaction's day. It runs on level as far as the
// next transaction that isn't verified, but not into a gap.
fn Timeline.runs_of(self, entries: [Entry], gaps: [Int]) -> List<List<Point>> {
  var runs = List<List<Point>>(), points = List<Point>()
  for at, entry in entries {
    (before, after) = verified_balances(entry) else continue
    x = @x(entry.date, offset: 0.5)
    if points.is_empty() {
      start = if at == 0 or gaps.has(at) {
        @x(entry.date)
      } else {
        min(x, @x(entries[at - 1].date, offset: 1.0))
      }

      points.push(Point { x: start, y: @y(before) })
    }

    points += [Point { x, y: @y(before) }, Point { x, y: @y(after) }]
    is_last = at + 1 == entries.size or gaps.has(at + 1)
    if is_last or verified_balances(entries[at + 1])?.0 != after {
      end = if is_last { @x(entry.date, offset: 1.0) } else { max(x, @x(entries[at + 1].date)) }
      runs.push(replace(edit points, []) + [Point { x: end, y: @y(after) }])
    }
  }

  runs
}

fn Timeline.bands_of(self, entries: [Entry], gaps: [Int]) -> List<Band> {
  var bands = List<Band>()
  for at in gaps {
    if at > 0 {
      bands.push(Band { span: @span(entries[at - 1].date, entries[at].date), status: none })
    }
  }

  for run in entries.chunks_by(entry => entry.status) {
    if run[0].status == :verified { continue }
    bands.push(Band { span: @span(run[0].date, run[run.size - 1].date), status: run[0].status })
  }

  bands
}

fn Timeline.bars_of(self, readings: [Reading]) -> List<Bar> {
  var bars = List<Bar>(), lane_ends = List<Date>()
  periods = readings.filter_map(reading => reading.period().map(period => (reading.id, period)))
  for (statement, period) in periods.sorted_by(((_, it)) => it.from) {
    lane = lane_ends.find_where(end => end < period.from) else lane_ends.size
    if lane == lane_ends.size { lane_ends.push(period.to) } else { lane_ends[lane] = period.to }
    bars.push(Bar { statement, span: @span(period.from, period.to), lane })
  }

  bars
}
