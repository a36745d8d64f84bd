// Symmetric matrices whose rows form a tree, with entries only between a row and its ancestors.
//
// A skeleton's equations have that shape, since two joints move the same hand only if one is above
// the other. Eliminating from the leaves up adds no new entries (Featherstone's LTDL), so the work
// depends on how deep the skeleton is, and much less on how many limbs it has.

// Where a matrix's entries are. Each row has one for each of its ancestors, from the root down,
// and then one for itself.
pub type Shape { starts: List<Int> = [0], columns: List<Int> = [] }
  claim @starts.size >= 1 and @starts[@starts.size - 1] == @columns.size
  claim every start in @starts { 0 <= start <= @columns.size }
  claim every row in 0..@starts.size - 1 { @starts[row] < @starts[row + 1] }
  claim every row in 0..@starts.size - 1 {
    every at in @starts[row]..@starts[row + 1] {
      column = @columns[at]
      0 <= column <= row and @starts[column + 1] - @starts[column] == at - @starts[row] + 1
    }
  }
  claim every row in 0..@starts.size - 1 {
    every at in @starts[row]..@starts[row + 1] - 1 { @starts[@columns[at] + 1] <= @starts[row] }
  }

pub fn Shape.new() -> Shape { Shape {} }

pub fn Shape.size(self) -> Int { @starts.size - 1 }

// Whether it has the row, and that has so many ancestors.
pub spec fn Shape.has_row_at(self, row: Int, depth: Int) -> Bool {
  0 <= row < @size() and @starts[row + 1] - @starts[row] == depth + 1
}

// Adds a row below `parent`, and returns its number.
pub fn Shape.add_row(edit self, parent: Int?) -> Int {
  require if parent is some(above) { 0 <= above < @size() }

  claim result == (old self).size() and @size() == result + 1

  row = @size()
  if parent is some(above) { @columns.append(copy @path(above)) }
  @columns.push(row)
  @starts.push(@columns.size)
  row
}

// Returns the row's ancestors from the root down, followed by the row itself.
pub fn Shape.path(self, row: Int) -> [Int] {
  require 0 <= row < @size()

  claim every depth, other in result { @has_row_at(other, depth) }

  @columns[@starts[row]..@starts[row + 1]]
}

inline fn Shape.diagonal(self, row: Int) -> Int { @starts[row + 1] - 1 }

pub type Matrix { pub readonly shape: read Shape, entries: List<F64> }
  claim @entries.size == @shape.columns.size

pub fn Matrix.zeros(shape: Shape) -> Matrix {
  Matrix { shape, entries: List.filled(shape.columns.size, 0.0) }
}

// Adds an amount for each item to a row's entries, which are in the order of its path.
pub inline fn Matrix.add_to_row<T>(edit self, row: Int, items: [T], amount: fn(T) -> F64) {
  proved require @shape.has_row_at(row, items.size - 1)

  edit entries = @entries[@shape.starts[row]..@shape.starts[row] + items.size]
  for depth, item in items { entries[depth] += amount(item) }
}

// Adds to the entry between a row and its parent.
pub fn Matrix.add_beside_diagonal(edit self, row: Int, amount: F64) {
  proved require 0 <= row < @shape.size() and not @shape.has_row_at(row, 0)

  @entries[@shape.diagonal(row) - 1] += amount
}

pub fn Matrix.add_to_diagonal(edit self, row: Int, amount: F64) {
  require 0 <= row < @shape.size()

  @entries[@shape.diagonal(row)] += amount
}

pub fn Matrix.times(self, vector: [F64]) -> List<F64> {
  require vector.size == @shape.size()

  claim result.size == vector.size

  var product = List.filled(vector.size, 0.0)
  for row, value in vector {
    diagonal = @shape.diagonal(row)
    var sum = @entries[diagonal] * value
    for at in @shape.starts[row]..diagonal {
      column = @shape.columns[at]
      sum += @entries[at] * vector[column]
      product[column] += @entries[at] * value
    }

    product[row] = sum
  }

  product
}

// Returns the x for which the matrix times x is `right`, leaving out the rows and columns that are
// fixed, where x is 0. Returns none unless the rest of the matrix is positive definite.
pub fn Matrix.solve(self, take right: List<F64>, is_fixed: [Bool]) -> List<F64>? {
  require right.size == @shape.size(), is_fixed.size == @shape.size()

  claim if result is some(solution) { solution.size == @shape.size() }

  var factors = copy @entries, x = right
  (starts, columns) = (@shape.starts[..], @shape.columns[..])
  for row in reverse 0..x.size {
    if is_fixed[row] { continue }
    start = starts[row]
    pivot = factors[@shape.diagonal(row)]
    if not pivot > 0.0 { return none }

    for at in reverse start..@shape.diagonal(row) {
      ancestor = columns[at]
      if is_fixed[ancestor] { continue }
      ratio = factors[at] / pivot
      subtract(edit factors[..start], starts[ancestor], ratio, factors[start..at + 1])
      x[ancestor] -= ratio * x[row]
      factors[at] = ratio
    }

    x[row] /= pivot
  }

  for row in 0..x.size {
    var value = x[row]
    for at in starts[row]..@shape.diagonal(row) { value -= factors[at] * x[columns[at]] }
    x[row] = if is_fixed[row] { 0.0 } else { value }
  }

  x
}

// Subtracts a multiple of `source` from the entries that begin at `start`.
fn subtract(edit entries: [F64], start: Int, multiple: F64, source: [F64]) {
  require 0 <= start <= entries.size - source.size

  edit row = entries[start..start + source.size]
  for at, value in source { row[at] -= multiple * value }
}
