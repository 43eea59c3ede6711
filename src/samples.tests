// Echoes and sweep files for the tests.
import ./sweep { Echo }

pub fn echo(strength: i16, flatness: i16, uniformity: i16) -> Echo {
  Echo { strength, flatness, uniformity }
}

pub fn ray_bytes(echoes: [Echo]) -> List<u8> {
  var bytes = List<u8>()
  for each in echoes { bytes.put_le16(u16(Int(each.strength) + 32_768)) }
  for each in echoes { bytes.put_le16(u16(Int(each.flatness) + 32_768)) }
  for each in echoes { bytes.put_le16(u16(Int(each.uniformity) + 32_768)) }
  bytes
}

// `echo_at` is given a ray and a gate.
pub fn sweep_file(seconds: Int, grid: sweep.Grid, echo_at: fn(Int, Int) -> Echo) -> List<u8> {
  var bytes = copy "RSW1".bytes
  bytes.put_le16(u16(grid.rays))
  bytes.put_le16(u16(grid.gates))
  bytes.put_le32(u32(grid.gate_cm))
  bytes.put_le64(u64.wrap(seconds))
  for ray in 0..grid.rays {
    bytes.append(ray_bytes(List.filled_by(grid.gates, gate => echo_at(ray, gate))))
  }

  bytes
}
