// The sweep file: a header, and then one ray after another. README.md gives the layout.
must not panic

pub type RayCount = Int where 1 <= it <= 65_535
pub type GateCount = Int where 1 <= it <= 65_535
pub type GateLength = Int where 1 <= it <= 0xffff_ffff

// The rays are equally wide and run clockwise from north. The gates of a ray are equally long and
// run outward from the radar. A cell is one gate of one ray.
pub data Grid { rays: RayCount, gates: GateCount, gate_cm: GateLength }

pub data Header { time: Moment, grid: Grid }

// The years 0 to 9999, in seconds since 1970.
type PrintableTime = Int where -62_167_219_200 <= it <= 253_402_300_799

pub const header_size = 20

// A gate takes two bytes for each of its three measurements.
pub fn Grid.ray_size(self) -> Size { 6 * @gates }

pub fn Grid.cells(self) -> Size { @rays * @gates }

pub fn Grid.gate_km(self) -> F64 { F64(@gate_cm) / 100_000.0 }

pub table Damage | message: LogLine {
  not_a_sweep    | "it isn't a sweep file"
  empty_grid     | "its rays, gates and gate length must all be above 0"
  bad_time       | "its time is out of range: it must be in seconds since 1970"
  wrong_size     | "its size doesn't match its rays and gates"
}

// Reads the first bytes of a file that has `file_size` bytes in all.
pub fn read_header(bytes: [u8], file_size: Size) -> Header {
  claim if succeeds {
    bytes.size >= 20
      and result.grid.rays == little_endian(bytes[4..6])
      and result.grid.gates == little_endian(bytes[6..8])
      and result.grid.gate_cm == little_endian(bytes[8..12])
      and result.time.seconds() == Int.wrap(bytes.load_le64(12))
  }

  // No memory is ever set aside for cells that the file doesn't have.
  claim if succeeds { file_size == 20 + 6 * result.grid.rays * result.grid.gates }

  if bytes.size < header_size or not bytes.starts_with("RSW1") { fail Damage.not_a_sweep }
  grid = Grid {
    rays: RayCount.of(bytes.load_le16(4)) else fail Damage.empty_grid,
    gates: GateCount.of(bytes.load_le16(6)) else fail Damage.empty_grid,
    gate_cm: GateLength.of(bytes.load_le32(8)) else fail Damage.empty_grid,
  }

  seconds = PrintableTime.of(Int.wrap(bytes.load_le64(12))) else fail Damage.bad_time
  if file_size != header_size + grid.rays * grid.ray_size() { fail Damage.wrong_size }
  Header { time: Moment.from_seconds(seconds), grid }
}

// What the radar measured in one cell.
pub data Echo {
  strength: i16,    // reflectivity, in hundredths of a dBZ
  flatness: i16,    // differential reflectivity, in hundredths of a dB
  uniformity: i16,  // correlation coefficient, in thousandths
}

// This is stored as 0, so a stretch of a file that was never written can't pass for clear air.
pub const not_measured: i16 = -32_768

// The measurement that's stored at a place, as README.md describes it.
spec fn stored(bytes: [u8], at: Int) -> i16 {
  i16(Int(bytes.get(at) else 0) + 256 * Int(bytes.get(at + 1) else 0) - 32_768)
}

// The echo whose strength is stored at `at`, in a ray of this many gates.
pub spec fn echo_at(bytes: [u8], gates: Int, at: Int) -> Echo {
  opaque

  Echo {
    strength: stored(bytes, at),
    flatness: stored(bytes, at + 2 * gates),
    uniformity: stored(bytes, at + 4 * gates),
  }
}

pub spec fn echo_in_file(contents: [u8], grid: Grid, ray: Int, gate: Int) -> Echo {
  echo_at(contents, grid.gates, 20 + 6 * grid.gates * ray + 2 * gate)
}

// One ray's three rows of measurements, as they are in the file.
pub type Ray { pub readonly gates: GateCount, pub readonly bytes: [u8] }
  where bytes.size == 6 * gates

// Returns a ray of `band`, which holds whole rays, one after another.
pub fn ray_of(band: [u8], gates: GateCount, index: u16) -> Ray {
  require 6 * gates * (index + 1) <= band.size

  start = 6 * gates * index
  Ray { gates, bytes: band[start..start + 6 * gates] }
}

pub inline fn Ray.echo(self, gate: Size) -> Echo {
  require gate < @gates
  claim result == echo_at(@bytes, @gates, 2 * gate)

  Echo {
    strength: measurement(@bytes, gate),
    flatness: measurement(@bytes, @gates + gate),
    uniformity: measurement(@bytes, 2 * @gates + gate),
  }
}

// A measurement is stored with 32,768 added to it.
inline fn measurement(bytes: [u8], index: Size) -> i16 {
  require 2 * index + 2 <= bytes.size
  claim result == stored(bytes, 2 * index)

  i16.wrap(bytes.load_le16(2 * index) ^ 0x8000)
}

// Whole rays, one after another, as they are in the file. `spare_bytes` of anything follow them, so
// that a block of 32 gates can be read at the end of the last one.
pub type Rays {
  pub readonly gates: GateCount,
  pub readonly bytes: [u8],
  pub readonly last_block: Int,
} where last_block == bytes.size - 4 * gates - spare_bytes

pub const spare_bytes = 64

pub fn Rays.new(gates: GateCount, bytes: [u8]) -> Rays {
  Rays { gates, bytes, last_block: bytes.size - 4 * gates - spare_bytes }
}

pub fn Rays.count(self) -> Int { (@last_block + 4 * @gates) / (6 * @gates) }

// `ray` is counted from the first of these.
pub spec fn Rays.echo(self, ray: Int, gate: Int) -> Echo {
  echo_at(@bytes, @gates, 6 * @gates * ray + 2 * gate)
}

pub fn Rays.ray(self, index: u16) -> Ray {
  require 6 * @gates * (index + 1) <= @last_block + 4 * @gates
  claim result.gates == @gates
  claim every gate in 0..@gates { result.echo(gate) == @echo(index, gate) }

  ray_of(@bytes, @gates, index)
}

// The echoes of a block of 32 neighboring gates.
pub type Echoes { strengths: [u8], flatnesses: [u8], uniformities: [u8] }
  where strengths.size == 64 and flatnesses.size == 64 and uniformities.size == 64

// `at` is the place of the first gate's strength.
pub inline fn Rays.block(self, at: Size) -> Echoes {
  require at <= @last_block
  claim every lane in 0..32 { result.echo(lane) == echo_at(@bytes, @gates, at + 2 * lane) }

  row = 2 * @gates
  Echoes {
    strengths: @bytes[at..at + 64],
    flatnesses: @bytes[at + row..at + row + 64],
    uniformities: @bytes[at + 2 * row..at + 2 * row + 64],
  }
}

pub inline fn Echoes.echo(self, lane: Size) -> Echo {
  require lane < 32

  Echo {
    strength: measurement(@strengths, lane),
    flatness: measurement(@flatnesses, lane),
    uniformity: measurement(@uniformities, lane),
  }
}
