// A study's tables, and the file that keeps them between runs of the benchmark.
//
// The file is a series of 32-bit numbers: five counts, and then the ages, links and mutations.

import ancestry { Ancestry, Builder, Link, Node, Place, Refusal }
import io

// A study's rows, whether they're in memory or in a file. The first nodes are the animals.
pub trait Tables {
  // Returns the chromosome's length and the number of animals.
  header(self) -> (Int, Size)
  each_age(self, visit: fn(Int) fails Refusal) fails Refusal | io.Error | CutShort
  each_link(self, visit: fn(Link) fails Refusal) fails Refusal | io.Error | CutShort
  each_place(self, visit: fn(Place) fails Refusal) fails Refusal | io.Error | CutShort
}

pub fn Tables.filled_builder(self) -> Builder {
  (length, animal_count) = @header()
  var builder = Builder(length), added = 0
  @each_age(age => {
    _ = if added < animal_count { builder.add_animal(age) } else { builder.add_ancestor(age) }
    added += 1
  })

  @each_link(link => builder.add_link(link))
  @each_place(place => _ = builder.add_mutation(place.position, place.node))
  builder
}

pub fn Tables.built(self) -> Ancestry { @filled_builder().finish() }

pub data Study {
  length: Int,
  animal_count: Size,
  tree_count: Size,
  ages: List<Int> = [],
  links: List<Link> = [],
  places: List<Place> = [],
}

pub fn Study.add_node(edit self, age: Int) -> Node {
  @ages.push(age)
  Node(@ages.size - 1)
}

// Numbers the nodes by age, and sorts the links by their parents, as a simulator's tables are.
pub fn Study.sort_by_age(edit self) {
  var by_age = List.filled_by(@ages.size, node => node)
  by_age.sort_by_int(node => @ages[node])
  var renamed = List.filled(@ages.size, Node(0))
  for rank, node in by_age { renamed[node] = Node(rank) }

  @ages.sort()
  for edit place in @places { place.node = renamed[Int(place.node)] }
  for edit link in @links {
    (link.child, link.parent) = (renamed[Int(link.child)], renamed[Int(link.parent)])
  }

  @links.sort_by(link => (link.parent, link.child, link.left))
}

pub Study is Tables {
  fn header(self) -> (Int, Size) { (@length, @animal_count) }

  inline fn each_age(self, visit: fn(Int) fails Refusal) {
    for age in @ages { visit(age) }
  }

  inline fn each_link(self, visit: fn(Link) fails Refusal) {
    for link in @links { visit(link) }
  }

  inline fn each_place(self, visit: fn(Place) fails Refusal) {
    for place in @places { visit(place) }
  }
}

pub fn Study.save(self, path: Path) {
  var bytes = List<u8>()
  put(edit bytes, [@length, @animal_count, @tree_count, @ages.size, @links.size])
  put(edit bytes, @ages)
  for link in @links {
    put(edit bytes, [Int(link.child), Int(link.parent), link.left, link.right])
  }

  for place in @places { put(edit bytes, [place.position, Int(place.node)]) }
  io.save(path, bytes, durable: false)
}

fn put(edit bytes: List<u8>, numbers: [Int]) { bytes.put_le32s(numbers, number => u32(number)) }

// Reads a saved study a piece at a time, so that the memory that's measured is the package's.
pub type StudyFile {
  file: io.File,
  pub readonly length: Int,
  pub readonly animal_count: Size,
  pub readonly tree_count: Size,
  links_start: Size,
  places_start: Size,
}

pub data CutShort {}

const ages_start = 20

pub fn StudyFile.open(path: Path) -> StudyFile {
  file = io.open(path)
  header = file.read_exact(0, ages_start) else fail CutShort {}
  links_start = ages_start + 4 * number(header, 3)
  StudyFile {
    file,
    length: number(header, 0),
    animal_count: number(header, 1),
    tree_count: number(header, 2),
    links_start,
    places_start: links_start + 16 * number(header, 4),
  }
}

fn number(record: [u8], index: Size) -> Size { Int(record.load_le32(4 * index)) }

pub StudyFile is Tables {
  fn header(self) -> (Int, Size) { (@length, @animal_count) }

  inline fn each_age(self, visit: fn(Int) fails Refusal) {
    @each_record(ages_start, @links_start, 4, record => visit(number(record, 0)))
  }

  inline fn each_link(self, visit: fn(Link) fails Refusal) {
    @each_record(@links_start, @places_start, 16, record => {
      (child, parent) = (Node(number(record, 0)), Node(number(record, 1)))
      visit(Link { child, parent, left: number(record, 2), right: number(record, 3) })
    })
  }

  inline fn each_place(self, visit: fn(Place) fails Refusal) {
    @each_record(@places_start, @file.size(), 8, record => {
      visit(Place { position: number(record, 0), node: Node(number(record, 1)) })
    })
  }
}

inline fn StudyFile.each_record<E>(
  self,
  start: Size,
  end: Size,
  size: Size,
  visit: fn([u8]) fails E,
) {
  piece_size = 1 << 16
  for at in start..end by piece_size {
    piece = @file.read_exact(at, min(piece_size, end - at)) else fail CutShort {}
    for record in 0..piece.size / size { visit(piece.chunk(record, size)) }
  }
}
