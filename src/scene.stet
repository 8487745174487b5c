// Where the targets are, and which of them are under a point.

import ./target { Target }

pub data Point { x: F64, y: F64 }
pub data Rect { x: F64, y: F64, width: F64, height: F64 }

// The far edges are left out, so that neighbors never share a point.
fn Rect.contains(self, point: Point) -> Bool {
  @x <= point.x < @x + @width and @y <= point.y < @y + @height
}

pub type SceneError = duplicate_target(Text) | unknown_parent(Text)

pub SceneError is Shown {
  fn text(self) -> Text {
    match self {
      :duplicate_target(id) => "the scene already has a target called {id}"
      :unknown_parent(id) => "the scene has no target called {id} to put another in"
    }
  }
}

// Nodes are referred to by their positions in `nodes`, and siblings are listed from back to front.
pub type Scene { nodes: List<Node>, roots: List<Size>, positions: Map<Text, Size> }
  claim every root in @roots { root < @nodes.size }
  claim every _, position in @positions { position < @nodes.size }

  // A child comes after its parent, so there are no cycles.
  claim every parent, node in @nodes {
    every child in node.children { parent < child < @nodes.size }
  }

type Node { target: Target, bounds: Rect, children: List<Size> = [] }

pub fn Scene.new() -> Scene { Scene { nodes: [], roots: [], positions: Map() } }

// Adds a target in front of its siblings. All bounds use the pointer's coordinates, and a target is
// clipped to the one that it's inside.
pub fn Scene.add(edit self, take target: Target, bounds: Rect, inside: Str? = none)
    fails SceneError {
  claim if fails { identical(self, old self) }

  if @positions.has(target.id) { fail :duplicate_target(target.id) }

  position = @nodes.size
  if inside is some(id) {
    parent = @positions.get(id) else fail :unknown_parent(id)
    @nodes[parent].children.push(position)
  } else {
    @roots.push(position)
  }

  @positions[target.id] = position
  @nodes.push(Node { target, bounds })
}

// The targets under a point, from the outermost inward. A target hides the siblings behind it.
pub fn Scene.targets_at(self, point: Point) -> List<Target> {
  claim terminates

  var path = List<Target>(), next = @front_most(@roots, point)
  while next is some(position) {
    decreases @nodes.size - (next else @nodes.size)

    node = @nodes[position]
    path.push(node.target)
    next = @front_most(node.children, point)
  }

  path
}

fn Scene.front_most(self, siblings: [Size], point: Point) -> Size? {
  proved require every position in siblings { position < @nodes.size }
  claim if result is some(position) { siblings.has(position) }

  siblings.last_where(position => @nodes[position].bounds.contains(point))
}
