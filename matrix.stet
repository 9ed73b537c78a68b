// The arithmetic of three unknowns that the solver needs.

import vectors { Vec3, vec3 }

pub type Triple = Vec3<F64>

// A symmetric, positive definite matrix, by its rows.
pub type Matrix { x: Triple, y: Triple, z: Triple }

pub fn Matrix.diagonal(d: Triple) -> Matrix {
  Matrix { x: vec3(d.x, 0.0, 0.0), y: vec3(0.0, d.y, 0.0), z: vec3(0.0, 0.0, d.z) }
}

pub fn Matrix.plus_diagonal(self, d: F64) -> Matrix {
  Matrix { x: @x + vec3(d, 0.0, 0.0), y: @y + vec3(0.0, d, 0.0), z: @z + vec3(0.0, 0.0, d) }
}

pub fn Matrix.plus_outer(self, v: Triple, weight: F64) -> Matrix {
  scaled = v * weight
  Matrix { x: @x + v * scaled.x, y: @y + v * scaled.y, z: @z + v * scaled.z }
}

pub fn Matrix.mean_with(self, other: Matrix) -> Matrix {
  Matrix { x: (@x + other.x) * 0.5, y: (@y + other.y) * 0.5, z: (@z + other.z) * 0.5 }
}

pub fn Matrix.times(self, v: Triple) -> Triple { vec3(@x.dot(v), @y.dot(v), @z.dot(v)) }

// Solves by elimination, which needs no pivoting for such a matrix.
pub fn Matrix.solve(self, right: Triple) -> Triple {
  (y_by_x, z_by_x) = (@y.x / @x.x, @z.x / @x.x)
  (row_y, right_y) = (@y - @x * y_by_x, right.y - right.x * y_by_x)
  (row_z, right_z) = (@z - @x * z_by_x, right.z - right.x * z_by_x)

  z_by_y = row_z.y / row_y.y
  z = (right_z - right_y * z_by_y) / (row_z.z - row_y.z * z_by_y)
  y = (right_y - row_y.z * z) / row_y.y
  vec3((right.x - @x.y * y - @x.z * z) / @x.x, y, z)
}
