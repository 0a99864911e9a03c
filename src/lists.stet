// Small helpers for lists, whose entries the other modules refer to by position.

// 0, 1, 2 and so on, for each entry.
pub inline fn positions_of<T>(list: [T]) -> List<Size> { List.filled_by(list.size, at => Size(at)) }

expect positions_of(["a", "b", "c"]) == [0, 1, 2]
