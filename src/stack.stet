// A list that gets all its room when it's made, so that adding to it never allocates.

pub type Stack<T> { room: List<T>, pub readonly size: Size = 0 }
  claim @size <= @room.size

// `blank` should be all zeros, since a large list of zeros only takes memory as it's used.
pub fn Stack.new<T: Plain>(capacity: Size, blank: T) -> Stack<T> {
  Stack { room: List.filled(capacity, blank) }
}

pub inline fn Stack.items<T>(self) -> edit [T] { @room[..@size] }

// There has to be room.
pub inline fn Stack.push<T: Plain>(edit self, item: T) {
  @room[@size] = item
  @size += 1
}

pub inline fn Stack.truncate<T>(edit self, size: Size) { @size = min(@size, size) }

test "a stack can be filled, cut back and filled again" {
  var stack = Stack.new(3, 0)
  for item in [5, 6, 7] { stack.push(item) }
  stack.truncate(1)
  stack.push(8)
  expect stack.items() == [5, 8]
}
