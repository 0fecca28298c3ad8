// The search as it was before it was tuned: one binary tree of boxes for each outline, integers
// throughout, and obstacles in the order of their list. The package has to give just its answers,
// down to which of several touches it names.

import ../contact { Feature, Form, Point, Touch }
import ../exact/roots { Quadratic }
import ../exact/times { Tick, Time, deadline, first_root, sign_at, ticks_per_move }
import ../geometry/motions { Motion, Position }
import ./movers { Move }

// How far a box reaches right, up, left and down, at the start and at the end.
data Bounds { from: [Int; 4], to: [Int; 4] }

// The time at which a separation closes or opens.
data Crossing { distance: Int, speed: Int }

// Node i of the tree has the children 2i + 1 and 2i + 2, and the leaves come last.
pub type Outline { form: Form, chain: List<Motion>, tree: List<Bounds> }

pub data Contact { time: Time, touch: Touch }

type Search { limit: Tick = ticks_per_move, best: Contact? = none, ties: List<Touch>? = none }

pub fn Outline.new(move: Move) -> Outline {
  Move { corners, form } = move
  var chain = copy corners
  chain.push(chain[if form is :path { corners.size - 1 } else { 0 }])

  first_leaf = corners.size - 1
  var tree = List.filled(2 * first_leaf + 1, bounds_of(chain[0]))
  for edge in 0..corners.size {
    tree[first_leaf + edge] = bounds_of(chain[edge]).union(bounds_of(chain[edge + 1]))
  }

  for node in reverse 0..first_leaf { tree[node] = tree[2 * node + 1].union(tree[2 * node + 2]) }
  Outline { form, chain, tree }
}

pub fn first_contact(first: Outline, second: Outline) -> Contact? {
  var search = Search {}
  search.run(first, second)
  search.best
}

pub fn first_obstacle(mover: Outline, obstacles: [Outline]) -> (Size, Contact)? {
  var best: (Size, Contact)? = none, limit: Tick = ticks_per_move
  for index, obstacle in obstacles {
    var search = Search { limit }
    search.run(mover, obstacle)
    found = search.best else continue
    if best is some((_, earlier)) and earlier.time.compare(found.time) <= 0 { continue }
    best = (index, found)
    limit = search.limit
  }

  best
}

pub fn first_touches(first: Outline, second: Outline) -> List<Touch> {
  var search = Search { ties: [] }
  search.run(first, second)

  var touches = take search.ties else panic("a search keeps its list")
  touches.sort_by(touch => (rank(touch.first), rank(touch.second)))
  touches.dedup()
  touches
}

fn rank(feature: Feature) -> Int {
  match feature {
    :corner(i) => 2 * i
    :edge(i) => 2 * i + 1
    :interior => -1
  }
}

fn Search.run(edit self, first: Outline, second: Outline) {
  var nested: Touch? = none
  if second.encloses(first.chain[0].from) {
    nested = Touch { first: :corner(0), second: :interior }
  } else if first.encloses(second.chain[0].from) {
    nested = Touch { first: :interior, second: :corner(0) }
  }

  if nested is not none { @limit = 0 }
  if @is_worth_visiting(first.tree[0].entry(second.tree[0])) { @visit(first, 0, second, 0) }
  if @best is none and nested is some(touch) { @record(Time.zero(), touch) }
}

fn Search.visit(edit self, first: Outline, i: Int, second: Outline, j: Int) {
  first_edge = i - first.tree.size / 2
  second_edge = j - second.tree.size / 2
  if first_edge >= 0 and second_edge >= 0 {
    @try_edges(first, first_edge, second, second_edge)
    return
  }

  is_larger = first.tree[i].extent() >= second.tree[j].extent()
  var halves = if second_edge >= 0 or (first_edge < 0 and is_larger) {
    [(2 * i + 1, j), (2 * i + 2, j)]
  } else {
    [(i, 2 * j + 1), (i, 2 * j + 2)]
  }

  var entries = halves.map(half => first.tree[half.0].entry(second.tree[half.1]))
  if entries[0] is some(one) and entries[1] is some(other) and other.is_before(one) {
    halves.reverse()
    entries.reverse()
  }

  for k, half in halves {
    if @is_worth_visiting(entries[k]) { @visit(first, half.0, second, half.1) }
  }
}

fn Search.is_worth_visiting(self, entry: Crossing?) -> Bool {
  is_settled = @ties is none and @best is some(best) and best.time.is_zero()
  crossing = entry else return false
  crossing.distance * ticks_per_move <= @limit * crossing.speed and not is_settled
}

fn Search.try_edges(edit self, first: Outline, i: Int, second: Outline, j: Int) {
  (a, b, c, d) = (first.chain[i], first.chain[i + 1], second.chain[j], second.chain[j + 1])
  if side_of(c.from, a.from, b.from) * side_of(d.from, a.from, b.from) < 0
      and side_of(a.from, c.from, d.from) * side_of(b.from, c.from, d.from) < 0 {
    @record(Time.zero(), Touch { first: :edge(i), second: :edge(j) })
    return
  }

  if first_meeting(a, c, d, @limit) is some(time) and @wants(time) {
    @record(time, Touch { first: :corner(i), second: second.feature_at(a, j, time) })
  }

  if first_meeting(c, a, b, @limit) is some(time) and @wants(time) {
    @record(time, Touch { first: first.feature_at(c, i, time), second: :corner(j) })
  }
}

fn Search.wants(self, time: Time) -> Bool {
  best = @best else return true
  order = time.compare(best.time)
  order < 0 or (order == 0 and @ties is not none)
}

fn Search.record(edit self, time: Time, touch: Touch) {
  if edit @ties is some(ties) {
    if @best?.time != time { ties.clear() }
    ties.push(touch)
  }

  @best = Contact { time, touch }
  @limit = deadline(time)
}

fn Outline.feature_at(self, point: Motion, edge: Int, time: Time) -> Feature {
  if coincide(point, @chain[edge], time) { return :corner(edge) }
  if not coincide(point, @chain[edge + 1], time) { return :edge(edge) }
  :corner((edge + 1) % (@chain.size - 1))
}

fn Outline.encloses(self, point: Position) -> Bool {
  var turns = 0
  for edge in 1..@chain.size {
    (start, end) = (@chain[edge - 1].from, @chain[edge].from)
    if start.y <= point.y < end.y and side_of(point, start, end) > 0 { turns += 1 }
    if end.y <= point.y < start.y and side_of(point, start, end) < 0 { turns -= 1 }
  }

  @form is :solid and turns != 0
}

fn bounds_of(point: Motion) -> Bounds {
  Bounds {
    from: [point.from.x, point.from.y, -point.from.x, -point.from.y],
    to: [point.to.x, point.to.y, -point.to.x, -point.to.y],
  }
}

fn Bounds.union(self, other: Bounds) -> Bounds {
  var both = self
  for k in 0..4 {
    both.from[k] = max(@from[k], other.from[k])
    both.to[k] = max(@to[k], other.to[k])
  }

  both
}

fn Bounds.extent(self) -> Int { @from.sum() }

fn Bounds.entry(self, other: Bounds) -> Crossing? {
  var entry = Crossing { distance: 0, speed: 1 }, exit = Crossing { distance: 1, speed: 1 }
  for k in 0..4 {
    before = -@from[k] - other.from[(k + 2) % 4]
    after = -@to[k] - other.to[(k + 2) % 4]
    if before > 0 {
      if after > 0 { return none }
      closes = Crossing { distance: before, speed: before - after }
      if entry.is_before(closes) { entry = closes }
    } else if after > 0 {
      opens = Crossing { distance: -before, speed: after - before }
      if opens.is_before(exit) { exit = opens }
    }
  }

  if exit.is_before(entry) { none } else { entry }
}

fn Crossing.is_before(self, other: Crossing) -> Bool {
  @distance * other.speed < other.distance * @speed
}

pub fn first_meeting(point: Motion, start: Motion, end: Motion, limit: Tick) -> Time? {
  side = product(point, start, end, cross)
  beyond = product(point, start, end, dot)
  if not side.is_zero() {
    return first_root(side, limit, time => sign_at(beyond, time) <= 0)
  }

  if beyond.c <= 0 { Time.zero() } else { first_root(beyond, limit, _ => true) }
}

fn coincide(p: Motion, q: Motion, time: Time) -> Bool { sign_at(product(p, q, q, dot), time) == 0 }

// A product of the offsets from the point to an edge's two ends, as a quadratic in the time.
fn product(point: Motion, start: Motion, end: Motion, times: fn(Point, Point) -> Int) -> Quadratic {
  (u, later_u) = (offset(point.from, start.from), offset(point.to, start.to))
  (v, later_v) = (offset(point.from, end.from), offset(point.to, end.to))
  first = times(u, v)
  mixed = times(u, later_v) + times(later_u, v)
  Quadratic { a: first - mixed + times(later_u, later_v), b: mixed - 2 * first, c: first }
}

fn side_of(point: Position, start: Position, end: Position) -> Int {
  cross(offset(point, start), offset(point, end)).sign()
}

fn offset(from: Position, to: Position) -> Point { Point { x: to.x - from.x, y: to.y - from.y } }
fn cross(u: Point, v: Point) -> Int { u.x * v.y - u.y * v.x }
fn dot(u: Point, v: Point) -> Int { u.x * v.x + u.y * v.y }
