import ./reference

test "the shelves hold every drive once, as evenly as possible" {
  for width in 1..=max_width {
    for shelves in 1..=width {
      model = Model { ..reference.busy_model(), parity: 0, width, shelves }
      sizes = List.filled_by(shelves, at => model.shelf_start(at + 1) - model.shelf_start(at))
      expect model.shelf_start(0) == 0 and model.shelf_start(shelves) == width
      expect sizes == List.filled_by(shelves, at => model.shelf_size(at))
      expect sizes.all(size => size >= 1 and sizes[0] - 1 <= size <= sizes[0])
    }
  }
}
