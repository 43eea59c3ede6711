// Reads the files that the command line names. No other module touches a file.
import cli
import cores
import csv
import io
import json
import unix { Process }
import ./districts { District }
import ./gauges { Gauge }
import ./site { Site }
import ./splitter { Splitter }
import ./sweep { Grid, Header }

// Why a run can't go on, in words for the user.
pub data BadInput { message: Text }

fn bad_file(file: cli.File, reason: Str) -> BadInput {
  BadInput { message: "{file.text()}: {reason}" }
}

pub fn read_site(file: cli.File) -> Site {
  site.parse(io.read(file.path())) catch json.Error(e) { fail bad_file(file, "{e}") }
}

pub fn read_districts(file: cli.File) -> List<District> {
  districts.parse(io.read(file.path())) catch json.Error(e) { fail bad_file(file, "{e}") }
}

// An object that isn't a feature, such as "crs", only has to be valid JSON.
data AnyObject {}
AnyObject is json.Json

// Returns what `convert` makes of each district, in the file's order. Each core holds the text and
// the corners of one district at a time. A pipe can only be read once, and only the whole text
// shows where a mistake is. So in those cases this returns none or fails, and the file has to be
// read whole.
pub fn map_districts_as_read<T: Owned + Copy>(
  file: cli.File,
  convert: concurrent fn(District) -> T,
) -> List<T>? {
  before = try io.stat(file.path())
  if before.kind is not :file { return none }
  opened = io.open(file.path())
  (parts, source) = cores.fold_stream(
    Source { splitter: Splitter(), at: 0 },
    (edit source) => source.next_part(opened),
    :in_order,
    List<T?>(),
    (take text) => district_in(text).map(district => convert(district)),
    (edit found, take converted) => found.push(converted),
  )

  if opened.stat() != before { return none }
  var unused = parts, all = List<T>()
  all.reserve(unused.size)
  for part in try (take source.splitter).features() { all.push(try unused[part].take()) }
  all
}

// This takes the text so that its memory is free while the district is worked on.
fn district_in(take text: List<u8>) -> District? {
  if districts.parse_feature(text) is some(district) { return district }
  _ = json.decode<AnyObject>(text)
  none
}

// `at` is how much of the file the splitter has had.
data Source { splitter: Splitter, at: Size }

fn Source.next_part(edit self, file: io.File) -> List<u8>? {
  loop {
    if @splitter.next_part() is some(part) { return part }
    at = @at
    count = @splitter.fill(32 * 1024, (edit room) => file.read_at(at, edit room))
    if count == 0 { return none }
    @at += count
  }
}

pub fn read_gauges(file: cli.File) -> List<Gauge> {
  text = io.read_text(file.path())
  gauges.parse(text) catch e {
    fail bad_file(file, match e {
      gauges.ListedTwice(gauge) => "the gauge {gauge.name} is listed twice"
      csv.ParseError(reason) => "{reason}"
      csv.RecordError(reason) => "{reason}"
    })
  }
}

// A sweep file whose header has been checked. If it isn't `held` open, each read opens it again.
// `stat` is from just before the header was read.
pub type SweepFile { file: cli.File, stat: io.Stat, pub readonly header: Header, held: io.File? }
  claim if @held is some(opened) { opened.name == @file.path().display() }

// Every read of the file so far has found these contents.
pub spec fn SweepFile.holds(self, contents: [u8]) -> Bool {
  io.holds(@file.path().display(), contents)
}

pub fn SweepFile.name(self) -> Str { @file.text() }

// In seconds since 1970.
pub fn SweepFile.time(self) -> Int { @header.time.seconds() }

pub fn open_sweep(file: cli.File, holds_open: Bool = true) -> SweepFile {
  opened = io.open(file.path())
  stat = opened.stat()
  start = opened.read_exact(0, sweep.header_size) else []
  header = sweep.read_header(start, opened.size()) catch sweep.Damage(damage) {
    fail bad_file(file, "{damage.message}")
  }

  SweepFile { file, stat, header, held: if holds_open { opened } else { none } }
}

// Opening a file takes about as long as reading a band of it. So as many are held open as leave
// plenty of descriptors for the runtime, and for opening the rest on every core.
pub fn open_sweeps(files: [cli.File]) -> List<SweepFile> {
  claim if succeeds { result.size == files.size }

  allowed = if Process.resource_limit(:files) is :ok(soft, _) { soft } else { 0 }
  to_hold = allowed / 2 - 8 * cores.count()
  List.filled_by(files.size, index => open_sweep(files[index], index < to_hold))
}

// Some neighboring rays, which are read and worked on together.
pub data Band { first_ray: u16, rays: sweep.RayCount }

// A band of this many cells stays in one core's cache, along with its totals. A smaller one would
// take more reads.
const band_cells = 32_768

pub spec fn Band.end(self) -> Int { @first_ray + @rays }

// Each band begins where the one before it ends, from the first ray to the last.
pub spec fn holds_each_ray_once(bands: [Band], grid: Grid) -> Bool {
  bands.size > 0
    and bands[0].first_ray == 0
    and bands[bands.size - 1].end() == grid.rays
    and (every index in 1..bands.size { bands[index].first_ray == bands[index - 1].end() })
    and every band in bands { band.end() <= grid.rays }
}

// Shares out the rays evenly, in a number of bands that `workers` divides if there are enough rays.
pub fn bands(grid: Grid, workers: Size = 1, cells: Size = band_cells) -> List<Band> {
  require workers > 0
  claim holds_each_ray_once(result, grid)

  // The totals take whole blocks of 32 gates.
  most_rays = max(cells / grid.gates.round_up(32), 1)
  needed = grid.rays.ceil_div(most_rays)
  count = if needed == 1 { 1 } else { min(needed.round_up(workers), grid.rays) }
  List.filled_by(count, index => {
    (from, to) = (index * grid.rays / count, (index + 1) * grid.rays / count)
    Band { first_ray: u16(from), rays: to - from }
  })
}

// The bytes begin with the band's rays from this file.
pub spec fn Band.is_copied(self, bytes: [u8], contents: [u8], grid: Grid) -> Bool {
  every ray in 0..@rays, gate in 0..grid.gates {
    sweep.echo_at(bytes, grid.gates, 6 * grid.gates * ray + 2 * gate)
      == sweep.echo_in_file(contents, grid, @first_ray + ray, gate)
  }
}

proof fn bytes_are_echoes(band: Band, bytes: [u8], contents: [u8], grid: Grid) {
  spec (at, size) = (20 + band.first_ray * 6 * grid.gates, band.rays * 6 * grid.gates)

  require size <= bytes.size, at + size <= contents.size, bytes[..size] == contents[at..at + size]

  claim band.is_copied(bytes, contents, grid)
}

// Returns where the band's rays begin in `buffer`, which is for reuse.
pub fn SweepFile.read(self, band: Band, edit buffer: List<u8>) -> Size {
  claim never uses files except [files.read]
  claim if succeeds { result <= buffer.size }
  claim every contents: List<u8> {
    if succeeds and @holds(contents) { band.is_copied(buffer[result..], contents, @header.grid) }
  }

  grid = @header.grid
  size = band.rays * grid.ray_size()
  at = sweep.header_size + band.first_ray * grid.ray_size()

  // The system copies a fifth faster from the start of a cache line.
  extra = at % 64
  buffer.grow_to(extra + size + sweep.spare_bytes, 0)
  (count, stat) = @read_at(at - extra, edit buffer[..extra + size])
  if count < extra + size or stat != @stat {
    fail bad_file(@file, "it changed while it was being read")
  }

  prove every contents: List<u8> {
    if @holds(contents) { band.is_copied(buffer[extra..], contents, grid) }
  } by {
    if @holds(contents) { bytes_are_echoes(band, buffer[extra..], contents, grid) }
  }

  extra
}

// Returns how many bytes it read, and what the file was like just afterward.
inline fn SweepFile.read_at(self, at: Int, edit into: [u8]) -> (Int, io.Stat) {
  if @held is some(opened) { return (opened.read_at(at, edit into), opened.stat()) }
  reopened = io.open(@file.path())
  (reopened.read_at(at, edit into), reopened.stat())
}

test "the bands hold every ray once" (grid: Grid, others: u8, cells: u16) {
  var next = 0
  for band in bands(grid, Int(others) + 1, cells) {
    expect band.first_ray == next
    next += band.rays
  }

  expect next == grid.rays
}
