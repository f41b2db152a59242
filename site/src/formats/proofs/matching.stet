part of matching

spec fn is_read_from(part: Part, layer: Layer) -> Bool {
  part.label == layer.label
    and part.parent == layer.parent
    and part.kind == layer.kind
    and part.keeps_direction == layer.keeps_direction
    and part.source_points == layer.points
    and part.arabic_points is none
}

spec fn are_distinct(part_of: [Size]) -> Bool {
  every box in 0..part_of.size {
    every other in 0..box { part_of[box] != part_of[other] }
  }
}

spec fn are_twins_in(tree: Tree, layers: [Layer], twins: [Size?]) -> Bool {
  twins.size == layers.size > 0
    and twins[root] == root
    and (every box in 1..layers.size {
      layers[box].parent < box
        and if twins[box] is some(twin) {
          twin < tree.parts.size and twins[layers[box].parent] == tree.parts[twin].parent
        }
    })
    and every box in 0..twins.size {
      every other in 0..box { twins[box] is none or twins[box] != twins[other] }
    }
}

spec fn has_added_extras(
  before: Tree,
  after: Tree,
  layers: [Layer],
  twins: [Size?],
  part_of: [Size],
) -> Bool {
  0 < part_of.size <= layers.size == twins.size
    and before.parts.size <= after.parts.size
    and (every part, it in after.parts {
      if part < before.parts.size {
        it == before.parts[part]
      } else {
        not it.keeps_direction and it.source_points is none and it.arabic_points is none
      }
    })
    and are_distinct(part_of)
    and every box, part in part_of {
      part < after.parts.size
        and twins[box] == (if part < before.parts.size { some(part) } else { none })
        and (box == root
          or (layers[box].parent < box and after.parts[part].parent == part_of[layers[box].parent]))
    }
}

spec fn has_placed(
  before: Tree,
  after: Tree,
  layers: [Layer],
  part_of: [Size],
  arabic: [Frame?],
) -> Bool {
  before.parts.size == after.parts.size == arabic.size
    and part_of.size <= layers.size
    and (every box, part in part_of {
      part < arabic.size
        and arabic[part] == layers[box].frame
        and after.parts[part].arabic_index == box
    })
    and every part, it in after.parts {
      it.label == before.parts[part].label
        and it.parent == before.parts[part].parent
        and it.kind == before.parts[part].kind
        and it.source_points == before.parts[part].source_points
        and it.arabic_points
          == if arabic[part] is none {
            before.parts[part].arabic_points
          } else {
            layers.get(it.arabic_index)?.points
          }
        and (arabic[part] is none or part_of.get(it.arabic_index) == part)
        and it.keeps_direction
          == (before.parts[part].keeps_direction
            or (arabic[part] is not none and layers.get(it.arabic_index)?.keeps_direction == true))
    }
}
