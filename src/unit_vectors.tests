// Lines as vectors, for the models of a miss and of a rake. This shares no geometry with the
// program.
import vectors { Vec3, vec3 }
import ./angles { Degrees }

// A unit vector, with x to the north, y to the east and z down.
pub fn pointing(trend: Degrees, plunge: Degrees) -> Vec3<F64> {
  (bearing, slope) = (F64(trend).to_radians(), F64(plunge).to_radians())
  vec3(slope.cos() * bearing.cos(), slope.cos() * bearing.sin(), slope.sin())
}
