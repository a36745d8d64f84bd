// Symmetric matrices whose rows form a tree, with entries only between a row and its ancestors.
//
// A skeleton's equations have that shape, since two joints move the same hand only if one is above
// the other. Eliminating from the leaves up adds no new entries (Featherstone's LTDL), so the work
// depends on how deep the skeleton is, and much less on how many limbs it has.

// Where a matrix's entries are. Each row has one for each of its ancestors, from the root down,
// and then one for itself.
pub type Shape { starts: List<Int> = [0], columns: List<Int> = [] }

pub fn Shape.new() -> Shape { Shape {} }

pub fn Shape.size(self) -> Int { @starts.size - 1 }

// Adds a row below `parent`, and returns its number.
pub fn Shape.add_row(edit self, parent: Int?) -> Int {
  row = @size()
  if parent is some(above) { @columns.append(copy @path(above)) }
  @columns.push(row)
  @starts.push(@columns.size)
  row
}

// Returns the row's ancestors from the root down, followed by the row itself.
pub fn Shape.path(self, row: Int) -> [Int] { @columns[@starts[row]..@starts[row + 1]] }

fn Shape.diagonal(self, row: Int) -> Int { @starts[row + 1] - 1 }

pub type Matrix { shape: read Shape, entries: List<F64> }

pub fn Matrix.zeros(shape: Shape) -> Matrix {
  Matrix { shape, entries: List.filled(shape.columns.size, 0.0) }
}

// Returns a row's entries, which are in the order of its path.
pub fn Matrix.row(self, row: Int) -> edit [F64] {
  @entries[@shape.starts[row]..@shape.starts[row + 1]]
}

pub fn Matrix.add_to_diagonal(edit self, row: Int, amount: F64) {
  @entries[@shape.diagonal(row)] += amount
}

pub fn Matrix.times(self, vector: [F64]) -> List<F64> {
  var product = List.filled(vector.size, 0.0)
  for row, value in vector {
    diagonal = @shape.diagonal(row)
    var sum = @entries[diagonal] * value
    for at in @shape.starts[row]..diagonal {
      column = @shape.columns[at]
      sum += @entries[at] * vector[column]
      product[column] += @entries[at] * value
    }

    product[row] = sum
  }

  product
}

// Returns the x for which the matrix times x is `right`, leaving out the rows and columns that are
// fixed, where x is 0. Returns none unless the rest of the matrix is positive definite.
pub fn Matrix.solve(self, take right: List<F64>, is_fixed: [Bool]) -> List<F64>? {
  var factors = copy @entries, x = right
  (starts, columns) = (@shape.starts[..], @shape.columns[..])
  for row in reverse 0..x.size {
    if is_fixed[row] { continue }
    start = starts[row]
    pivot = factors[@shape.diagonal(row)]
    if not pivot > 0.0 { return none }

    for at in reverse start..@shape.diagonal(row) {
      ancestor = columns[at]
      if is_fixed[ancestor] { continue }
      ratio = factors[at] / pivot
      subtract(edit factors[..start], starts[ancestor], ratio, factors[start..at + 1])
      x[ancestor] -= ratio * x[row]
      factors[at] = ratio
    }

    x[row] /= pivot
  }

  for row in 0..x.size {
    var value = x[row]
    for at in starts[row]..@shape.diagonal(row) { value -= factors[at] * x[columns[at]] }
    x[row] = if is_fixed[row] { 0.0 } else { value }
  }

  x
}

// Subtracts a multiple of `source` from the entries that begin at `start`.
fn subtract(edit entries: [F64], start: Int, multiple: F64, source: [F64]) {
  edit row = entries[start..start + source.size]
  for at, value in source { row[at] -= multiple * value }
}
