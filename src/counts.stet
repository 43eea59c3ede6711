// How many cells there are of each class.
import ./classes { Class }

pub data Counts {
  rain: Size = 0,
  hail: Size = 0,
  clutter: Size = 0,
  dry: Size = 0,
  unseen: Size = 0,
}

pub fn Counts.total(self) -> Int { @rain + @hail + @clutter + @dry + @unseen }

pub spec fn Counts.of(self, class: Class) -> Int {
  match class {
    :rain => @rain
    :hail => @hail
    :clutter => @clutter
    :dry => @dry
    :unseen => @unseen
  }
}

pub fn Counts.add(edit self, other: Counts) {
  claim every class: Class { @of(class) == (old self).of(class) + other.of(class) }
  claim @total() == (old self).total() + other.total()

  @rain += other.rain
  @hail += other.hail
  @clutter += other.clutter
  @dry += other.dry
  @unseen += other.unseen
}

// Counts one ray, which is short enough for 16-bit lanes.
pub simd fn of_ray(ray: [Class]) -> Counts {
  require ray.size <= 65_535
  claim result.total() == ray.size
  claim result.rain == ray.count(class => class is :rain)
  claim result.hail == ray.count(class => class is :hail)
  claim result.clutter == ray.count(class => class is :clutter)
  claim result.dry == ray.count(class => class is :dry)
  claim result.unseen == ray.count(class => class is :unseen)

  var rain: u16 = 0, hail: u16 = 0, clutter: u16 = 0, dry: u16 = 0, unseen: u16 = 0
  for class in ray {
    rain += u16(class is :rain)
    hail += u16(class is :hail)
    clutter += u16(class is :clutter)
    dry += u16(class is :dry)
    unseen += u16(class is :unseen)
  }

  Counts { rain, hail, clutter, dry, unseen }
}

expect of_ray([:rain, :dry, :dry, :unseen]) == Counts { rain: 1, dry: 2, unseen: 1 }
expect of_ray(List.filled(65_535, Class.hail)) == Counts { hail: 65_535 }

test "counts add up class by class" {
  var counts = Counts { rain: 1, hail: 2, clutter: 3, dry: 4, unseen: 5 }
  counts.add(Counts { rain: 10, hail: 20, clutter: 30, dry: 40, unseen: 50 })
  expect counts == Counts { rain: 11, hail: 22, clutter: 33, dry: 44, unseen: 55 }
}
