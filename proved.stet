// This file is only here for its proofs. A generic function's claims are proved for the types that
// something calls it with, so this makes every edit to meshes of three kinds of value.

import ./delaunay { Mesh, Point, PointId }

pub type Change<T: Owned> =
  | insert(Point, T)
  | insert_all(List<(Point, T)>)
  | remove(PointId)
  | dissolve(PointId)
  | move(PointId, Point)
  | pin(PointId, PointId)
  | unpin(PointId, PointId)

fn apply<T: Owned>(edit mesh: Mesh<T>, take change: Change<T>) {
  claim every id: PointId {
    if (old mesh).has_retired(id) { mesh.has_retired(id) }
  }

  match take change {
    :insert(position, value) => _ = mesh.insert(position, value)
    :insert_all(points) => _ = mesh.insert_all(points)
    :remove(id) => _ = mesh.remove(id)
    :dissolve(id) => _ = mesh.dissolve(id) catch _ {}
    :move(id, to) => mesh.move(id, to) catch _ {}
    :pin(a, b) => mesh.pin(a, b) catch _ {}
    :unpin(a, b) => _ = mesh.unpin(a, b)
  }

  // This is the one reader with a claim that no edit calls.
  _ = mesh.pins()
}

pub fn change_ints(edit mesh: Mesh<Int>, take change: Change<Int>) { apply(edit mesh, change) }
pub fn change_floats(edit mesh: Mesh<F64>, take change: Change<F64>) { apply(edit mesh, change) }
pub fn change_texts(edit mesh: Mesh<Text>, take change: Change<Text>) { apply(edit mesh, change) }

// A removed point never comes back, and nor do its pins.
pub fn remove_then_change(edit mesh: Mesh<F64>, id: PointId, take changes: List<Change<F64>>) {
  claim if (old mesh).position(id) is not none {
    mesh.position(id) is none and every other: PointId { not mesh.has_pin(other, id) }
  }

  if mesh.remove(id) is none { return }
  for change in take changes {
    invariant mesh.has_retired(id)

    apply(edit mesh, change)
  }
}
