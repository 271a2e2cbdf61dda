// The links that a Builder has been given. They're dealt into bins by their left ends as they come,
// so that each bin can later be sorted in the cache, on a thread of its own, and then be freed.

import parallel
import ./link_table { Link, Node }

const bin_bits = 8

// A bin's links are in pages of this many bytes, so it never has to be copied as it grows. The
// memory of smaller pages couldn't be used again until nearly all the bins had been freed.
const page_bytes = 1 << 16

// A link is its two nodes and then its span, each in as few bytes as it may need. The span is how
// far its left end is into the bin, and then its right end. If one word can't hold both, each has
// its own.
internal data Layout {
  pair_bytes: Int where 1 <= it <= 8,
  offset_bits: Int where 0 <= it <= 55,
  span_bytes: Int where 1 <= it <= 16,
}

inline fn Layout.stride(self) -> Size { @pair_bytes + @span_bytes }

// Eight bytes are left over, since every word is read or written as that many.
fn Layout.page_size(self) -> Size { (page_bytes - 8) / @stride() }

inline fn low_bits(word: u64, count: Int) -> u64 { word & (u64.max_value() >> (64 - count)) }

inline fn Layout.write(self, edit page: [u8], at: Size, link: Link) {
  (offset, right) = (u64(link.left & ((1 << @offset_bits) - 1)), u64(link.right))
  page.store_le64(at, u64(u32(link.child)) | (u64(u32(link.parent)) << (4 * @pair_bytes)))
  if @span_bytes <= 8 {
    page.store_le64(at + @pair_bytes, offset | (right << @offset_bits))
  } else {
    page.store_le64(at + @pair_bytes, offset)
    page.store_le64(at + @pair_bytes + 8, right)
  }
}

inline fn Layout.read(self, page: [u8], at: Size, bin: Size) -> Link {
  (pair, span) = (page.load_le64(at), page.load_le64(at + @pair_bytes))
  right = if @span_bytes <= 8 {
    low_bits(span, 8 * @span_bytes) >> @offset_bits
  } else {
    page.load_le64(at + @pair_bytes + 8)
  }

  Link {
    child: Node(u32(low_bits(pair, 4 * @pair_bytes))),
    parent: Node(u32(low_bits(pair >> (4 * @pair_bytes), 4 * @pair_bytes))),
    left: (bin << @offset_bits) | Int(span & ((u64(1) << @offset_bits) - 1)),
    right: Int(right),
  }
}

// Its links are in the order that they were added. `used` bytes of the open page hold the latest.
internal type Bin { open: List<u8> = [], used: Size = 0, full: List<List<u8>> = [] }

fn Bin.size(self, layout: Layout) -> Size {
  @full.size * layout.page_size() + @used / layout.stride()
}

inline fn Bin.push(edit self, layout: Layout, link: Link) {
  if @used + layout.stride() + 8 > @open.size { @make_room() }
  layout.write(edit @open, @used, link)
  @used += layout.stride()
  @open.prefetch(@used + 64)
}

// The first page starts small, so that a few links take little memory.
fn Bin.make_room(edit self) {
  if @open.size < page_bytes {
    @open.grow_to(max(64, 4 * @open.size), 0)
  } else {
    @full.push(replace(edit @open, List.filled(page_bytes, u8(0))))
    @used = 0
  }
}

inline fn Bin.each(self, layout: Layout, number: Size, visit: fn(Link)) {
  if @used == 0 { return }
  for index in 0..=@full.size {
    page = if index < @full.size { @full[index][..] } else { @open[..] }
    count = if index < @full.size { layout.page_size() } else { @used / layout.stride() }
    for at in 0..count { visit(layout.read(page, at * layout.stride(), number)) }
  }
}

// Where a link is in the pile.
internal data Spot { bin: u8, index: Size }

internal type LinkPile {
  layout: Layout,
  bins: List<Bin>,
  internal readonly size: Size = 0,

  // How many of the bins have been taken out.
  taken: Size = 0,
}

internal fn LinkPile.new(length: Int) -> LinkPile {
  require length >= 1

  offset_bits = max(0, u64(length - 1).bit_width() - bin_bits)
  span_bits = offset_bits + u64(length).bit_width()
  LinkPile {
    layout: Layout {
      pair_bytes: 1,
      offset_bits,
      span_bytes: if span_bits <= 64 { span_bits.ceil_div(8) } else { 16 },
    },
    bins: List.filled(((length - 1) >> offset_bits) + 1, Bin {}),
  }
}

// Makes room for the number of a node, before any link names it.
internal inline fn LinkPile.admit(edit self, node: Node) {
  if Int(node) >> (4 * @layout.pair_bytes) != 0 { @widen() }
}

fn LinkPile.widen(edit self) {
  narrow = @layout
  @layout.pair_bytes += 1
  for number, edit bin in @bins {
    replace(edit bin, Bin {}).each(narrow, number, link => bin.push(@layout, link))
  }
}

internal inline fn LinkPile.push(edit self, link: Link) {
  @bins[link.left >> @layout.offset_bits].push(@layout, link)
  @size += 1
}

// Returns where the next link with this left end will go.
internal fn LinkPile.next_spot(self, left: Int) -> Spot {
  bin = left >> @layout.offset_bits
  Spot { bin: u8(bin), index: @bins[bin].size(@layout) }
}

// Gives the link at a spot another right end.
internal fn LinkPile.set_right(edit self, spot: Spot, right: Int) {
  layout = @layout
  edit bin = @bins[spot.bin]
  (number, at) =
    (spot.index / layout.page_size(), spot.index % layout.page_size() * layout.stride())
  edit page = if number < bin.full.size { bin.full[number] } else { bin.open }
  earlier = layout.read(page, at, spot.bin)

  // A write spills into the next link's bytes.
  following = page.load_le64(at + layout.stride())
  layout.write(edit page, at, Link { ..earlier, right })
  page.store_le64(at + layout.stride(), following)
}

// Returns, for each node, a position at or a little after the right end of its last link, as a
// child or a parent. Each part of the chromosome can have a thread, which keeps 32 bits of each
// position.
internal fn LinkPile.reaches(self, node_count: Size, part_count: Size) -> List<Int> {
  shift = max(0, @layout.offset_bits + bin_bits - 31)
  parts = parallel.filled_by(part_count, part => {
    @reaches_in(
      @bins.size * part / part_count,
      @bins.size * (part + 1) / part_count,
      node_count,
      shift,
    )
  })

  var reaches = List.filled(node_count, 0)
  reaches.parallel_chunks(1 << 16, (start, edit chunk) => {
    for part in parts {
      for at, reach in part[start..start + chunk.size] { chunk[at] = max(chunk[at], reach) }
    }

    for edit reach in chunk { reach = (reach << shift) | ((1 << shift) - 1) }
  })

  reaches
}

simd fn LinkPile.reaches_in(
  self,
  start: Size,
  end: Size,
  node_count: Size,
  shift: Size,
) -> List<u32> {
  var reaches = List.filled(node_count, u32(0))
  for number in start..end {
    @bins[number].each(@layout, number, link => {
      reach = u32(link.right >> shift)
      reaches[Int(link.child)] = max(reaches[Int(link.child)], reach)
      reaches[Int(link.parent)] = max(reaches[Int(link.parent)], reach)
    })
  }

  reaches
}

// Takes out the leftmost bin that has links, if any has.
internal fn LinkPile.take_bin(edit self) -> LooseBin? {
  while @taken < @bins.size {
    @taken += 1
    edit bin = @bins[@taken - 1]
    if bin.used == 0 { continue }
    return LooseBin { layout: @layout, number: @taken - 1, bin: replace(edit bin, Bin {}) }
  }

  none
}

internal type LooseBin { layout: Layout, number: Size, bin: Bin }

// Returns its links by their left ends, and then in the order that they were added.
internal simd fn LooseBin.sorted(self) -> List<Link> {
  var links = List<Link>()
  links.reserve_exact(@bin.size(@layout))
  @bin.each(@layout, @number, link => links.push(link))
  links.sort_by_int(link => link.left)
  links
}
