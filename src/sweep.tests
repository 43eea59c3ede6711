import ./samples { echo, sweep_file }

const grid = Grid { rays: 3, gates: 2, gate_cm: 25_000 }

fn sample(seconds: Int = 1_800_000_000) -> List<u8> {
  sweep_file(seconds, grid, (ray, gate) => echo(i16(100 * ray + gate), -50, 990))
}

test "a header gives the time and the grid" {
  expect read_header(sample(), 56) == Header { time: Moment.from_seconds(1_800_000_000), grid }
}

test "a ray gives each of its echoes" {
  file = sample()
  expect ray_of(file[header_size..], 2, 0).echo(0) == echo(0, -50, 990)
  expect ray_of(file[header_size..], 2, 2).echo(1) == echo(201, -50, 990)
}

test "any echo reads back" (written: Echo) {
  expect ray_of(samples.ray_bytes([echo(1, 2, 3), written]), 2, 0).echo(1) == written
}

test "bytes of zero are not measured" {
  expect ray_of([0; 6], 1, 0).echo(0) == echo(not_measured, not_measured, not_measured)
}

test "a file that's too short or too long is refused" {
  expect read_header(sample(), each(55, 57)) fails Damage.wrong_size
  expect read_header(sample()[..19], 19) fails Damage.not_a_sweep
}

test "another kind of file is refused" {
  expect read_header("name,latitude,longitude,mm", 26) fails Damage.not_a_sweep
}

test "a grid with no rays, gates or length is refused" {
  var file = sample()
  file.store_le16(each(4, 6, 8), 0)
  expect read_header(file, 56) fails Damage.empty_grid
}

test "a time in milliseconds is refused" {
  expect read_header(sample(1_800_000_000_000), 56) fails Damage.bad_time
}

test "a time that would be printed as some other time is refused" {
  expect read_header(sample(each(400_000_000_000, -400_000_000_000)), 56) fails Damage.bad_time
}
