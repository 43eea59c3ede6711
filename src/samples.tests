// Echoes, formulas, a grid and sweep files for the tests.
import random
import ./rates
import ./sweep { Echo, Grid }

pub fn echo(strength: i16, flatness: i16, uniformity: i16) -> Echo {
  Echo { strength, flatness, uniformity }
}

pub const drizzle = echo(1500, 10, 990)
pub const shower = echo(4000, 20, 990)
pub const downpour = echo(5000, 200, 980)
pub const steady_rain = echo(4050, 200, 990)  // 7.84 mm an hour
pub const cloudburst = echo(5340, 200, 990)   // 123.10 mm an hour
pub const hailstones = echo(6200, 0, 930)
pub const melting_hail = echo(6100, 200, 990)
pub const insects = echo(1500, 600, 500)
pub const moths = echo(1500, 450, 450)
pub const hillside = echo(4500, -100, 700)
pub const clear_air = echo(-1000, sweep.not_measured, sweep.not_measured)
pub const gap = echo(sweep.not_measured, sweep.not_measured, sweep.not_measured)

pub const formulas = rates.Formulas {
  round_drops: rates.RoundDrops { a: 0.017, b: 0.714 },
  flat_drops: rates.FlatDrops { a: 0.006_7, b: 0.927, c: -3.43 },
  hail: none,
}

pub const formulas_with_hail = rates.Formulas { ..formulas, hail: rates.Hail { a: 0.01, b: 0.714 } }

// The northeast, southeast, southwest and northwest, out to 30 km.
pub const quarters = Grid { rays: 4, gates: 3, gate_cm: 1_000_000 }

// Echoes near the profiles' slopes, in stretches, with clear air and gaps between them.
pub fn weather(seed: u32, count: Int) -> List<Echo> {
  var rng = random.new(seed), echoes = List<Echo>()
  while echoes.size < count {
    kind = rng.below(5)
    for _ in 0..=rng.below(80) {
      strength = i16(rng.below(8200))
      echoes.push(match kind {
        0 => clear_air
        1 => if rng.below(4) == 0 { gap } else { echo(i16(rng.below(510)), 0, 990) }
        2 => echo(strength, i16(rng.below(2000) - 700), i16(rng.below(1150)))
        else => echo(strength, i16(rng.below(700) - 150), i16(rng.below(250) + 790))
      })
    }
  }

  echoes.truncate(count)
  echoes
}

// Like `weather`, but with long stretches of ordinary rain, in round drops or in both kinds.
pub fn showers(seed: u32, count: Int) -> List<Echo> {
  var rng = random.new(seed), echoes = List<Echo>()
  while echoes.size < count {
    (kind, length) = (rng.below(4), rng.below(150) + 1)
    if kind == 0 { echoes.append(weather(u32(rng.below(1 << 32)), length)) }
    for _ in 0..length {
      strength = i16(rng.below([400, 400, 3000, 4620][kind]))
      echoes.push(echo(strength, i16(rng.below(530) - 127), i16(rng.below(125) + 926)))
    }
  }

  echoes.truncate(count)
  echoes
}

pub fn ray_bytes(echoes: [Echo]) -> List<u8> {
  var bytes = List<u8>()
  for each in echoes { bytes.put_le16(u16(Int(each.strength) + 32_768)) }
  for each in echoes { bytes.put_le16(u16(Int(each.flatness) + 32_768)) }
  for each in echoes { bytes.put_le16(u16(Int(each.uniformity) + 32_768)) }
  bytes
}

// `echo_at` is given a ray and a gate.
pub fn sweep_file(seconds: Int, grid: Grid, echo_at: fn(Int, Int) -> Echo) -> List<u8> {
  var bytes = copy "RSW1".bytes
  bytes.put_le16(u16(grid.rays))
  bytes.put_le16(u16(grid.gates))
  bytes.put_le32(u32(grid.gate_cm))
  bytes.put_le64(u64.wrap(seconds))
  for ray in 0..grid.rays {
    bytes.append(ray_bytes(List.filled_by(grid.gates, gate => echo_at(ray, gate))))
  }

  bytes
}
