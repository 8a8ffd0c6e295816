// Facts about the lengths of vectors, stated in whole numbers.
import /src/chart { is_no_longer }

pub proof fn triangle(x1: Int, y1: Int, a: Int, x2: Int, y2: Int, b: Int) {
  require is_no_longer(x1, y1, a), is_no_longer(x2, y2, b)
  claim is_no_longer(x1 + x2, y1 + y2, a + b)

  cauchy_schwarz(x1, y1, a, x2, y2, b)
}

proof fn cauchy_schwarz(x1: Int, y1: Int, a: Int, x2: Int, y2: Int, b: Int) {
  require is_no_longer(x1, y1, a), is_no_longer(x2, y2, b)
  claim x1 * x2 + y1 * y2 <= a * b

  dot = x1 * x2 + y1 * y2
  cross = x1 * y2 - y1 * x2

  // Lagrange's identity makes (dot, cross) a vector that's no longer than a * b.
  prove dot * dot + cross * cross == (x1 * x1 + y1 * y1) * (x2 * x2 + y2 * y2)
  products_keep_order(x1 * x1 + y1 * y1, a * a, x2 * x2 + y2 * y2, b * b)
  bounds_each_axis(dot, cross, a * b)
}

proof fn products_keep_order(a: Int, above_a: Int, b: Int, above_b: Int) {
  require 0 <= a <= above_a, 0 <= b <= above_b
  claim a * b <= above_a * above_b
}

pub proof fn bounds_each_axis(x: Int, y: Int, limit: Int) {
  require is_no_longer(x, y, limit)
  claim -limit <= x <= limit and -limit <= y <= limit
}

pub proof fn scale(x: Int, y: Int, limit: Int, factor: Int) {
  require is_no_longer(x, y, limit), factor >= 0
  claim is_no_longer(x * factor, y * factor, limit * factor)
}

pub proof fn inside_square(x: Int, y: Int, side: Int) {
  require -side <= x <= side, -side <= y <= side
  claim is_no_longer(x, y, 2 * side)
}
