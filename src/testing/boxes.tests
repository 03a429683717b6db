import ../geometry { Point, Rect }

// Whether the line gets at least `depth` inside any of the boxes. Running along an edge doesn't.
pub fn cuts_any(boxes: [Rect], from: Point, to: Point, depth: Int = 1) -> Bool {
  boxes.any(box => {
    inside = Rect {
      left: box.left + depth,
      top: box.top + depth,
      right: box.right - depth,
      bottom: box.bottom - depth,
    }

    inside.blocks(from, to)
  })
}
