// Draws a waveform of an ordinary size, 64 columns at a time. waveform.stet draws the same pixels
// for any size, a column at a time.

part of canvas

// A depth is a number of pixels below the top of the area's first row. This keeps it in a byte.
const max_scope_height = 248

// The most samples in a column that `short_shares` can cover.
const max_short_share = 16

type ScopeWidth = Int where 2 <= it <= 256
type ScopeHeight = Int where 1 <= it <= max_scope_height
data Scope { x: u8, y: Coordinate, width: ScopeWidth, height: ScopeHeight }

// The first column of a block, counting from the left of the area.
type BlockStart = Int where 0 <= it <= 256 - lanes

// For each column of a block, the depths of its highest value, its lowest and its last.
data Depths { top: Block = [0; lanes], bottom: Block = [0; lanes], last: Block = [0; lanes] }

spec fn Scope.line(self, samples: [i16]) -> Line {
  Line { area: Rect { x: @x, y: @y, width: @width, height: @height }, samples }
}

inline fn Scope.of(area: Rect) -> Scope? {
  if not (0 <= area.x < 256 and 2 <= area.width <= 256 and 1 <= area.height <= max_scope_height) {
    return none
  }

  Scope { x: u8(area.x), y: area.y, width: area.width, height: area.height }
}

inline fn Scope.depth(self, sample: i16) -> u8 {
  below_top = u16.wrap(sample) ^ 0x7fff  // This is 32767 - sample.
  u8((u32(below_top) * u32(u16(@height))) >> 16) + u8(@y & 7)
}

inline fn Scope.depths(self, values: [i16; lanes]) -> Block {
  claim every k in 0..lanes { result[k] == @depth(values[k]) }

  var depths = [u8(0); lanes]
  for k in 0..lanes { depths[k] = @depth(values[k]) }
  depths
}

inline fn Canvas.scope(edit self, scope: Scope, samples: [i16], ink: Ink) {
  require samples.size > 0

  if samples.size < scope.width {
    @interpolated(scope, samples, ink)
  } else if lanes <= samples.size <= max_short_share * scope.width {
    @short_shares(scope, samples, ink)
  } else {
    @any_shares(scope, samples, ink)
  }
}

// The rows that have some of the scope and are on the screen, counting from the scope's first.
inline fn Scope.visible_rows(self, panel: Panel) -> (Int, Int) {
  first_row = @y >> 3
  (max(-first_row, 0), min(((@y & 7) + @height + 7) >> 3, panel.rows - first_row))
}

// The number of the scope's columns that have a pixel on the screen.
inline fn Scope.visible_columns(self, panel: Panel) -> Int {
  (from_row, to_row) = @visible_rows(panel)
  if from_row < to_row { min(@width, panel.width - @x) } else { 0 }
}

// Paints `count` columns from `first` on. `previous` has the last depths of the block before.
inline fn Canvas.paint_depths(
  edit self,
  scope: Scope,
  first: BlockStart,
  count: LaneCount,
  depths: Depths,
  previous: Block,
  ink: Ink,
  line: ProofOnly<Line>,
) {
  spec left = scope.x + first
  proved require line == scope.line(line.samples)
    and 0 < count <= scope.visible_columns(@panel) - first
  proved require depths.has_columns(line, first, count)
    and previous[lanes - 1] == line.depth_before(first)
  claim is_drawn(old self, self, ink, (x, y) => left <= x < left + count and line.has(x, y))
  claim never panics

  // Each column covers top..end, which reaches to within a pixel of the last value before it.
  var before = [u8(0); lanes], top = [u8(0); lanes], end = [u8(0); lanes]
  for k in 0..lanes {
    before[k] = if k == 0 { previous[lanes - 1] } else { depths.last[k - 1] }
  }

  for k in 0..lanes { top[k] = min(depths.top[k], before[k].saturating_add(1)) }
  for k in 0..lanes { end[k] = max(depths.bottom[k].saturating_add(1), before[k]) }
  for k in 0..lanes {
    end[k] = if u8(k) < u8(count) { end[k] } else { top[k] }
  }

  spec origin = (scope.y >> 3) * 8
  prove every k in count..lanes { top[k] == end[k] }
  prove every k in 0..count {
    top[k] == line.top(first + k) - origin
      and end[k] == line.bottom(first + k) + 1 - origin
      and top[k] <= end[k]
  } by {
    column_is_in_order(line, first + k)
    prove depths.has_column(k, line, first + k)
      and (k == 0 or depths.has_column(k - 1, line, first + k - 1))
  }

  @paint_spans(scope, first, top, end, ink, proof_only(count))
}

// Paints the depths top..end of each column of a block. Those from `count` on are empty, and may be
// past the end of the row.
inline fn Canvas.paint_spans(
  edit self,
  scope: Scope,
  first: BlockStart,
  top: Block,
  end: Block,
  ink: Ink,
  count: ProofOnly<LaneCount>,
) {
  spec left = scope.x + first
  spec origin = (scope.y >> 3) * 8
  proved require 0 < count <= @panel.width - left
  proved require every k in 0..lanes {
    if k < count { top[k] <= end[k] } else { top[k] == end[k] }
  }

  claim is_drawn(
    old self,
    self,
    ink,
    (x, y) => y < origin + scope.visible_rows(@panel).1 * 8
      and is_in_spans(top, end, x - left, y - origin),
  )
  claim never panics

  spec panel = @panel
  spec original = @bytes
  width = @panel.width
  (from_row, to_row) = scope.visible_rows(@panel)
  edit bytes = @bytes[..]
  for row in from_row..to_row {
    invariant is_painted(
      panel,
      original,
      bytes,
      ink,
      (x, y) => y < origin + row * 8 and is_in_spans(top, end, x - left, y - origin),
    )

    above = u8(8 * row)
    var from = [u8(0); lanes], to = [u8(0); lanes], pixels = [u8(0); lanes]
    for k in 0..lanes { from[k] = min(top[k].saturating_sub(above), 8) }
    for k in 0..lanes { to[k] = min(end[k].saturating_sub(above), 8) }
    for k in 0..lanes {
      pixels[k] = bits_from[Int(from[k] % 16)] ^ bits_from[Int(to[k] % 16)]
    }

    prove every k in 0..lanes { pixels[k] == span_bits(top[k], end[k], above) }

    spec earlier = bytes
    paint_block(edit bytes, ((scope.y >> 3) + row) * width + scope.x + first, pixels, ink)
    proof run_has_pixels(
      panel,
      earlier,
      bytes,
      ink,
      (scope.y >> 3) + row,
      left,
      count,
      k => pixels.get(k) else 0,
    )
  }
}

// A byte's bits from the nth up. A vector looks up 16 items with one instruction.
const bits_from: [u8; 16] = [0xff, 0xfe, 0xfc, 0xf8, 0xf0, 0xe0, 0xc0, 0x80, 0, 0, 0, 0, 0, 0, 0, 0]

// Draws columns that have a few samples each. It takes 64 samples at a time, and finds the extremes
// of the run that starts at each. Shares differ by one sample at most, so a column's is covered by
// one such run and its own last sample.
simd fn Canvas.short_shares(edit self, scope: Scope, samples: [i16], ink: Ink) {
  require max(lanes, scope.width) <= samples.size <= max_short_share * scope.width
  spec line = scope.line(samples)
  claim is_drawn(old self, self, ink, (x, y) => line.has(x, y))
  claim never panics

  stride = Stride.new(samples.size, scope.width)
  run = min(Int(stride.whole()), max_short_share - 1)
  rest = run - (1 << (run >> 1).bit_width())  // This is what's left once a run can't be doubled.
  columns_at_once = (lanes << 16) / stride.fixed_point
  proof depths_are_exact(scope, samples)
  visible = scope.visible_columns(@panel)
  var previous = [scope.depth(samples[0]); lanes]
  for first in 0..visible by lanes {
    invariant first >= visible or previous[lanes - 1] == line.depth_before(first)
    invariant is_drawn(old self, self, ink, (x, y) => x < scope.x + first and line.has(x, y))

    count = min(visible - first, lanes)
    var depths = Depths {}
    starts = stride.places(first)
    ends = stride.places(first + 1)
    for lane in 0..count by columns_at_once {
      // The lanes before this one are final.
      invariant depths.has_columns(line, first, min(lane, count))

      at = min(stride.place(first + lane), samples.size - lanes)
      var own = [u8(0); lanes]
      for k in 0..lanes { own[k] = scope.depth(samples[at + k]) }

      var top = copy own, bottom = copy own
      proof samples_are_runs(line, at, own)
      find_runs(edit top, edit bottom, run, rest, proof_only(Runs { line, at, length: 1 }))

      for k in 0..lanes {
        head = Int((starts[k] -% u8.wrap(at)) % lanes)
        last = Int((ends[k] -% 1 -% u8.wrap(at)) % lanes)
        is_due = u8(k) >= u8(lane)
        depths.top[k] = if is_due { min(top[head], own[last]) } else { depths.top[k] }
        depths.bottom[k] = if is_due { max(bottom[head], own[last]) } else { depths.bottom[k] }
        depths.last[k] = if is_due { own[last] } else { depths.last[k] }
      }

      prove every k in lane..min(lane + columns_at_once, count) {
        depths.has_column(k, line, first + k)
      } by {
        share_is_in_block(line, stride, first + lane, first + k)
        column_is_picked(
          Runs { line, at, length: run },
          own,
          top,
          bottom,
          starts[k],
          ends[k],
          first + k,
        )
      }
    }

    @paint_depths(scope, first, count, depths, previous, ink, proof_only(line))
    previous = depths.last
  }
}

// Each lane has the depth of one sample. This gives it the extremes of the run that starts there.
inline fn find_runs(
  edit top: Block,
  edit bottom: Block,
  run: Int,
  rest: Int,
  single: ProofOnly<Runs>,
) {
  proved require single.length == 1 and single.are_in(top, bottom)
  proved require 1 <= run < max_short_share and rest == run - (1 << (run >> 1).bit_width())
  claim Runs { ..single, length: run }.are_in(top, bottom)

  var runs: ProofOnly<Runs> = proof_only(single)
  if run >= 2 { lengthen_runs<1>(edit top, edit bottom, edit runs) }
  if run >= 4 { lengthen_runs<2>(edit top, edit bottom, edit runs) }
  if run >= 8 { lengthen_runs<4>(edit top, edit bottom, edit runs) }
  if rest & 4 != 0 { lengthen_runs<4>(edit top, edit bottom, edit runs) }
  if rest & 2 != 0 { lengthen_runs<2>(edit top, edit bottom, edit runs) }
  if rest & 1 != 0 { lengthen_runs<1>(edit top, edit bottom, edit runs) }
}

// Each lane has the extremes of a run of at least n samples. This makes those runs n longer.
inline fn lengthen_runs<n>(edit top: Block, edit bottom: Block, edit runs: ProofOnly<Runs>) {
  proved require runs.length >= n and runs.are_in(top, bottom)
  claim identical(runs, Runs { ..old runs, length: old runs.length + n })
    and runs.are_in(top, bottom)

  var next_top = [u8(0); lanes], next_bottom = [u8(0); lanes]
  for k in 0..lanes { next_top[k] = top[(k + n) % lanes] }
  for k in 0..lanes { next_bottom[k] = bottom[(k + n) % lanes] }
  for k in 0..lanes { top[k] = min(top[k], next_top[k]) }
  for k in 0..lanes { bottom[k] = max(bottom[k], next_bottom[k]) }
  proof runs_get_longer(runs, n, old top, old bottom, top, bottom)
  runs = proof_only(Runs { ..runs, length: runs.length + n })
}

// Draws columns that have any number of samples each, by finding their extremes one at a time.
simd fn Canvas.any_shares(edit self, scope: Scope, samples: [i16], ink: Ink) {
  require samples.size >= scope.width
  spec line = scope.line(samples)
  claim is_drawn(old self, self, ink, (x, y) => line.has(x, y))
  claim never panics

  var position = Position.new(0, samples.size, scope.width)
  var lows = [i16(0); lanes], highs = [i16(0); lanes], lasts = [i16(0); lanes]
  proof depths_are_exact(scope, samples)
  visible = scope.visible_columns(@panel)
  var previous = [scope.depth(samples[0]); lanes]
  for first in 0..visible by lanes {
    invariant first >= visible or previous[lanes - 1] == line.depth_before(first)
    invariant is_drawn(old self, self, ink, (x, y) => x < scope.x + first and line.has(x, y))
    invariant first >= visible or position.is_on(line, first)

    count = min(visible - first, lanes)
    for lane in 0..count {
      invariant position.is_on(line, first + lane)
      invariant every k in 0..lane {
        Stretch { low: lows[k], high: highs[k], last: lasts[k] }.is_column(line, first + k)
      }

      stretch = position.next_share(samples, proof_only(line))
      (lows[lane], highs[lane], lasts[lane]) = (stretch.low, stretch.high, stretch.last)
    }

    depths = Depths {
      top: scope.depths(highs),
      bottom: scope.depths(lows),
      last: scope.depths(lasts),
    }

    prove depths.has_columns(line, first, count)
    @paint_depths(scope, first, count, depths, previous, ink, proof_only(line))
    previous = depths.last
  }
}

// A block of i16s has half as many lanes.
const half = lanes / 2

// Draws fewer samples than there are columns.
simd fn Canvas.interpolated(edit self, scope: Scope, samples: [i16], ink: Ink) {
  require 0 < samples.size < scope.width
  spec line = scope.line(samples)
  claim is_drawn(old self, self, ink, (x, y) => line.has(x, y))
  claim never panics

  parts = Divisor.new(u16(scope.width - 1))
  step = u8(samples.size - 1)
  var padded = [i16(0); half + 1], values = [i16(0); lanes]
  if samples.size <= half { padded[..samples.size].copy_from(samples) }
  source = if samples.size > half { samples } else { padded[..] }
  proof depths_are_exact(scope, samples)
  visible = scope.visible_columns(@panel)
  var previous = [scope.depth(samples[0]); lanes]
  for first in 0..visible by lanes {
    invariant first >= visible or previous[lanes - 1] == line.depth_before(first)
    invariant is_drawn(old self, self, ink, (x, y) => x < scope.x + first and line.has(x, y))

    count = min(visible - first, lanes)
    for lane in 0..count by half {
      invariant every k in 0..min(lane, count) { values[k] == line.between(first + k) }

      found = interpolate_half(source, u8(first + lane), step, parts, proof_only(line))
      for k in 0..half { values[lane + k] = found[k] }
    }

    own = scope.depths(values)
    depths = Depths { top: own, bottom: own, last: own }
    @paint_depths(scope, first, count, depths, previous, ink, proof_only(line))
    previous = depths.last
  }
}

// Does what `interpolate` does for 32 columns, which are step / parts of a sample apart. The sums
// wrap for columns past the area's edge, which aren't painted.
inline fn interpolate_half(
  samples: [i16],
  first: u8,
  step: u8,
  parts: Divisor,
  line: ProofOnly<Line>,
) -> [i16; half] {
  require half < samples.size < 256, first <= 256 - half
  proved require step == line.samples.size - 1
    and parts.value == line.area.width - 1
    and step < parts.value < 256
  proved require step < samples.size
    and every at in 0..line.samples.size { samples[at] == line.samples[at] }
  claim every k in 0..min(half, line.area.width - first) { result[k] == line.between(first + k) }

  at = min(parts.quotient(u16(first) * u16(step)), u16(samples.size - 1 - half))
  var befores = [i16(0); half], afters = [i16(0); half]
  for k in 0..half { befores[k] = samples[Int(at) + k] }
  for k in 0..half { afters[k] = samples[Int(at) + k + 1] }

  near = u16(step) / 2  // A sample this close to a column is shown as it is.
  var values = [i16(0); half]
  for k in 0..half {
    invariant every done in 0..min(k, line.area.width - first) {
      values[done] == line.between(first + done)
    }

    // The last sample may count as all of the way from the one before it.
    place = (u16(first) + u16(k)) * u16(step)
    whole = min(parts.quotient(place), at + half - 1)
    past = place -% whole *% parts.value
    part = if past <= near { 0 } else if parts.value -% past <= near { parts.value } else { past }
    before = befores[Int((whole -% at) % half)]
    after = afters[Int((whole -% at) % half)]
    moved = i16.wrap(parts.share_of(u16.wrap(max(before, after) -% min(before, after)), part))
    values[k] = if after < before { before -% moved } else { before +% moved }
    prove if first + k < line.area.width { values[k] == line.between(first + k) } by {
      column_is_in_half(first, k, step, parts.value, samples.size, at, whole)
      prove before == samples[whole] and after == samples[whole + 1]
      distance_is_shared(before, after, part, parts, moved)
      value_is_between(line, first + k, whole, past, before, after)
    }
  }

  values
}
