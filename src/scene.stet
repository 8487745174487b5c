// Where the targets are, and which of them are under a point.

import ./rows { Layout, RowList, has_distinct_rows }
import ./target { Target }

pub data Point { x: F64, y: F64 }
pub data Rect { x: F64, y: F64, width: F64, height: F64 }

// The far edges are left out, so that neighbors never share a point.
fn Rect.contains(self, point: Point) -> Bool {
  claim result == is_within(point, self)

  @x <= point.x < @x + @width and @y <= point.y < @y + @height
}

pub type SceneError = duplicate_target(Text) | unknown_parent(Text) | duplicate_row(Text)

pub SceneError is Shown {
  fn text(self) -> Text {
    match self {
      :duplicate_target(id) => "the scene already has a target called {id}"
      :unknown_parent(id) => "the scene has no target called {id} to put another in"
      :duplicate_row(id) => "the list has two rows called {id}"
    }
  }
}

// Nodes are referred to by their positions in `nodes`, and siblings are listed from back to front.
pub type Scene {
  nodes: List<Node>,
  roots: List<Size>,
  positions: Map<Text, Size>,
  // What `add` was given, in order. The claims say that the other fields are an index of this.
  added: ProofOnly<List<Placement>> = proof_only([]),
}
  claim @added.size == @nodes.size
  claim every position, node in @nodes {
    node.target == @added[position].target and identical(node.bounds, @added[position].bounds)
  }

  claim every position, node in @nodes { @added[position].has_list(node.list) }
  claim every position, node in @nodes { @positions.get(node.target.id) == position }
  claim every id, position in @positions {
    position < @nodes.size and @nodes[position].target.id == id
  }

  claim every placement in @added {
    if placement.inside is some(id) { @positions.has(id) }
  }
  claim lists_siblings(@roots, @added, none)
  claim every node in @nodes { lists_siblings(node.children, @added, node.target.id) }

  // A child comes after its parent, so there are no cycles.
  claim every parent, node in @nodes {
    every child in node.children { parent < child < @nodes.size }
  }

// A list is frozen, so that a drag can keep its rows without copying them at each update.
type Node { target: Target, bounds: Rect, list: Frozen<RowList>?, children: List<Size> = [] }

data Placement { target: Target, bounds: Rect, inside: Text?, list: Layout? }

pub fn Scene.new() -> Scene {
  claim result.added.is_empty()

  Scene { nodes: [], roots: [], positions: Map() }
}

// Adds a target in front of its siblings. All bounds use the pointer's coordinates, and a target is
// clipped to the one that it's inside. With `list`, the target is a list of those rows.
pub fn Scene.add(
  edit self,
  take target: Target,
  bounds: Rect,
  inside: Str? = none,
  take list: Layout? = none,
) fails SceneError {
  claim succeeds
    == (not (old self).has(old target.id)
      and if inside is some(id) { (old self).has(id) }
      and if old list is some(layout) { has_distinct_rows(layout.rows) })
  claim if succeeds {
    identical(
      @added,
      old @added + [Placement { target: old target, bounds, inside, list: old list }],
    )
  }

  claim if fails { identical(self, old self) }

  if @positions.has(target.id) { fail :duplicate_target(target.id) }

  spec placement = Placement { target, bounds, inside, list }
  row_list = if take list is some(layout) { Frozen.of(RowList.new(layout, bounds)) } else { none }
  position = @nodes.size
  if inside is some(id) {
    parent = @positions.get(id) else fail :unknown_parent(id)
    @nodes[parent].children.push(position)
  } else {
    @roots.push(position)
  }

  @positions[target.id] = position
  @added = proof_only(@added + [placement])
  @nodes.push(Node { target, bounds, list: row_list })
}

// A target's rows, if it's a list.
internal fn Scene.list_of(self, target: Text) -> Frozen<RowList>? {
  claim if not @has(target) { result is none }
  claim every placement in @added {
    if placement.target.id == target { placement.has_list(result) }
  }

  @nodes[try @positions.get(target)].list
}

// The targets under a point, from the outermost inward. A target hides the siblings behind it.
pub fn Scene.targets_at(self, point: Point) -> List<Target> {
  claim @is_path_at(result, point)
  claim terminates

  var path = List<Target>(), next = @front_most(@roots, point)
  while next is some(position) {
    decreases @nodes.size - (next else @nodes.size)
    invariant next.map(at => @nodes[at].target) == @shown_in(path.last()?.id, point)

    node = @nodes[position]
    path.push(node.target)
    next = @front_most(node.children, point)
  }

  path
}

fn Scene.front_most(self, siblings: [Size], point: Point) -> Size? {
  proved require every position in siblings { position < @nodes.size }
  claim if result is some(position) { siblings.has(position) }

  siblings.last_where(position => @nodes[position].bounds.contains(point))
}

// The claims above are written in terms of these definitions.

// Each target of `path` is the one that shows inside the one before, and none shows inside the
// last.
pub spec fn Scene.is_path_at(self, path: [Target], point: Point) -> Bool {
  (every depth, target in path { target == @shown_in(path.get(depth - 1)?.id, point) })
    and @shown_in(path.last()?.id, point) is none
}

// Of the targets directly inside `parent` that have the point within them, the last to be added.
spec fn Scene.shown_in(self, parent: Text?, point: Point) -> Target? {
  @added.last_where(each => each.inside == parent and is_within(point, each.bounds))?.target
}

spec fn is_within(point: Point, bounds: Rect) -> Bool {
  right = bounds.x + bounds.width
  bottom = bounds.y + bounds.height
  point.x >= bounds.x and point.y >= bounds.y and point.x < right and point.y < bottom
}

spec fn Placement.has_list(self, list: Frozen<RowList>?) -> Bool {
  layout = @list else return list is none
  list is some(made) and made.is_made_of(layout, @bounds)
}

spec fn Scene.has(self, id: Str) -> Bool {
  any placement in @added { placement.target.id == id }
}

// `siblings` has the positions of just the targets that were added inside `parent`, in order.
spec fn lists_siblings(siblings: [Size], added: [Placement], parent: Text?) -> Bool {
  siblings.is_sorted()
    and (every position in siblings { position < added.size and added[position].inside == parent })
    and every position, placement in added {
      if placement.inside == parent { siblings.has(position) }
    }
}
