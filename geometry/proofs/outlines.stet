// What holds for every outline, and the facts about its tree that a search needs.

part of outlines

// The chain goes on with the end of the last edge.
spec fn is_closed(chain: [Corner], count: Count, form: Form) -> Bool {
  last = if form is :path { count - 1 } else { 0 }
  count < chain.size and every k in count..chain.size { chain[k].motion() == chain[last].motion() }
}

spec fn stays_put(chain: [Corner], count: Count) -> Bool {
  opaque

  every k in 0..min(count, chain.size) { chain[k].motion().from == chain[k].motion().to }
}

spec fn is_clear(clearing: Rectangle, chain: [Corner], count: Count) -> Bool {
  opaque

  every leaf in 0..node_count(count, 0) {
    not clearing.shares_a_point(node_box(chain, count, 0, leaf).sweep())
  }
}

proof fn clears_leaves(clearing: Rectangle, chain: [Corner], groups: [Group], count: Count) {
  require is_tree(chain, groups, count), count > leaf_size
  require clearing == Bounds.empty().from or clears_groups(clearing, groups, node_count(count, 1))

  claim is_clear(clearing, chain, count)

  prove every leaf in 0..node_count(count, 0) {
    not clearing.shares_a_point(node_box(chain, count, 0, leaf).sweep())
  } by {
    trees.finds_node(chain, groups, count, 0, leaf / group_size, leaf % group_size)
  }
}

// Whether a node is in the tree, and has this box.
internal spec fn Outline.has_node(self, node: Node, bounds: Bounds) -> Bool {
  node.is_in(@count) and bounds == @box_of(node.height, node.index)
}

internal spec fn Outline.box_of(self, height: Int, index: Int) -> Bounds {
  node_box(@chain(), @count, height, index)
}

internal proof fn Outline.has_children(self, node: Node) {
  require node.is_in(@count), node.height > 0

  claim node.below + node.index < @groups().size
  claim node.has_children(@groups()[node.below + node.index], @chain(), @count)

  node.finds_children(@chain(), @groups(), @count)
}

internal proof fn Outline.is_node_or_empty(self, height: Int, index: Int) {
  claim 0 <= index < node_count(@count, height) or @box_of(height, index) == Bounds.empty()
}

proof fn Outline.has_edge_in_chain(self, edge: Int) {
  require 0 <= edge < @count

  claim edge + 1 < @chain().size
  claim @corner(edge) == @chain()[edge].motion() and @edge_end(edge) == @chain()[edge + 1].motion()
}

// Every box above an edge holds both of its ends.
internal proof fn Outline.holds_edge(self, height: Int, edge: Int) {
  spec box = @box_of(height, ancestor(edge, height))

  require 0 <= edge < @count, height >= 0

  claim @is_edge_in(edge, box)
  claim ancestor(edge, height) < node_count(@count, height)

  trees.box_holds_edge(@chain(), @count, height, edge)
}

// So the outline's own box holds every edge.
internal proof fn Outline.bounds_hold_edge(self, edge: Int) {
  require 0 <= edge < @count

  claim @is_edge_in(edge, @bounds)
  claim ancestor(edge, height_of(@count)) == 0

  root_is_alone(@count)
  @holds_edge(height_of(@count), edge)
}

// No edge ever enters the clearing, so a box that stays in there meets no leaf's box.
internal proof fn Outline.clearing_shelters(
  self,
  moving: Bounds,
  edge: Int,
  t: Instant,
  limit: Tick,
) {
  require stays_in_clearing(self, moving, limit), 0 <= edge < @count, is_up_to(t, limit)

  claim not moving.meets_at(@box_of(0, edge / leaf_size), t)

  box = @box_of(0, edge / leaf_size)
  if @body is :tree(tree) and moving.meets_at(box, t) {
    tree.clearing.shelters(moving, box, t, limit)
  }
}

// The outline's box is no larger than it has to be.
internal proof fn Outline.has_least_box(self, box: Rectangle) {
  require every i in 0..@count { box.has(@corner(i).from) }

  claim box.includes(@bounds.from)

  trees.box_is_least(@chain(), @count, height_of(@count), 0, box)
}

internal proof fn Outline.has_edge_in_leaf(self, edge: Size) {
  require edge < @count

  claim leaf_of(self, edge / leaf_size).size == leaf_size + 1
  claim leaf_of(self, edge / leaf_size)[edge % leaf_size].motion() == @corner(edge)
  claim leaf_of(self, edge / leaf_size)[edge % leaf_size + 1].motion() == @edge_end(edge)
}

internal proof fn Outline.edge_fits(self, edge: Int, gap: Gap) {
  require @fits(gap), 0 <= edge < @count

  claim motions.fits(@corner(edge), gap) and motions.fits(@edge_end(edge), gap)
}

internal proof fn Outline.box_fits(self, height: Int, index: Int, gap: Gap) {
  require @fits(gap)

  claim @box_of(height, index).fits(gap)

  trees.box_fits(@chain(), @count, height, index, gap)
}

// A node's box with the margin around it.
internal spec fn Outline.wide_box(self, height: Int, index: Int, gap: Gap) -> Bounds {
  require @fits(gap)

  @box_fits(height, index, gap)
  @box_of(height, index).widened(gap)
}

// Its sweep's margin fits just if its corners' margins do.
internal proof fn Outline.fits_by_sweep(self, gap: Int) {
  require gap >= 0

  claim @fits(gap) == (gap <= motions.max_coordinate and @sweep.margin_fits(gap))

  if @fits(gap) {
    @box_fits(height_of(@count), 0, gap)
  } else if gap <= motions.max_coordinate and @sweep.margin_fits(gap) {
    prove every i in 0..@count { motions.fits(@corner(i), gap) } by { @bounds_hold_edge(i) }
  }
}
