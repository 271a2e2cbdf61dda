// The links that a Builder has been given. They're dealt into bins by their left ends as they come,
// so that each bin can later be sorted in the cache, on a thread of its own, and then be freed.

import hint
import parallel
import ./link_table { Link, Node }

const bin_bits = 11

// A bin's links are in pages of this many bytes, so it never has to be copied as it grows.
const page_bytes = 4096

// Bins are sorted in batches of about this many links. Fewer in all than this get no threads.
const batch_links = 1 << 16

type ByteCount = Int where 0 <= it <= 8

// A link is three numbers, each in as few bytes as it may need: its two nodes, how far its left end
// is into the bin, and its right end.
internal data Layout {
  pair_bytes: ByteCount,
  offset_bits: Int where 0 <= it < 64,
  right_bytes: ByteCount,
}

inline fn Layout.offset_bytes(self) -> ByteCount { (@offset_bits + 7) / 8 }

inline fn Layout.stride(self) -> Size { @pair_bytes + @offset_bytes() + @right_bytes }

// Eight bytes are left over, since every number is read or written as that many.
fn Layout.page_size(self) -> Size { (page_bytes - 8) / @stride() }

inline fn low_bits(word: u64, count: Int) -> u64 {
  if count == 64 { word } else { word & ((u64(1) << count) - 1) }
}

inline fn Layout.write(self, edit page: [u8], at: Size, link: Link) {
  page.store_le64(at, u64(u32(link.child)) | (u64(u32(link.parent)) << (4 * @pair_bytes)))
  page.store_le64(at + @pair_bytes, low_bits(u64(link.left), @offset_bits))
  page.store_le64(at + @pair_bytes + @offset_bytes(), u64(link.right))
}

inline fn Layout.read(self, page: [u8], at: Size, bin: Size) -> Link {
  pair = page.load_le64(at)
  offset = low_bits(page.load_le64(at + @pair_bytes), @offset_bits)
  Link {
    child: Node(u32(low_bits(pair, 4 * @pair_bytes))),
    parent: Node(u32(low_bits(pair >> (4 * @pair_bytes), 4 * @pair_bytes))),
    left: (bin << @offset_bits) + Int(offset),
    right: Int(low_bits(page.load_le64(at + @pair_bytes + @offset_bytes()), 8 * @right_bytes)),
  }
}

// Its links are in the order that they were added. `used` bytes of the open page hold the latest.
internal type Bin { open: List<u8> = [], used: Size = 0, full: List<List<u8>> = [] }

fn Bin.size(self, layout: Layout) -> Size {
  @full.size * layout.page_size() + @used / layout.stride()
}

inline fn Bin.push(edit self, layout: Layout, link: Link) {
  if @used + layout.stride() + 8 > @open.size { @make_room() }
  layout.write(edit @open, @used, link)
  @used += layout.stride()
  @open.prefetch(@used + 64)
}

// The first page starts small, so that a few links take little memory.
fn Bin.make_room(edit self) {
  hint.no_inline()
  if @open.size < page_bytes {
    @open.grow_to(max(64, 8 * @open.size), 0)
  } else {
    @full.push(replace(edit @open, List.filled(page_bytes, u8(0))))
    @used = 0
  }
}

inline fn Bin.each(self, layout: Layout, number: Size, visit: fn(Link)) {
  for index in 0..=@full.size {
    page = if index < @full.size { @full[index][..] } else { @open[..] }
    count = if index < @full.size { layout.page_size() } else { @used / layout.stride() }
    for at in 0..count { visit(layout.read(page, at * layout.stride(), number)) }
  }
}

// Where a link is in the pile.
internal data Spot { bin: u16, index: Size }

internal type LinkPile { layout: Layout, bins: List<Bin>, internal readonly size: Size = 0 }

internal fn LinkPile.new(length: Int) -> LinkPile {
  require length >= 1

  offset_bits = max(0, u64(length - 1).bit_width() - bin_bits)
  LinkPile {
    layout: Layout { pair_bytes: 1, offset_bits, right_bytes: u64(length).bit_width().ceil_div(8) },
    bins: List.filled(((length - 1) >> offset_bits) + 1, Bin {}),
  }
}

// Makes room for the number of a node, before any link names it.
internal inline fn LinkPile.admit(edit self, node: Node) {
  if Int(node) >> (4 * @layout.pair_bytes) != 0 { @widen() }
}

fn LinkPile.widen(edit self) {
  narrow = @layout
  @layout.pair_bytes += 1
  for number, edit bin in @bins {
    if bin.used == 0 { continue }
    replace(edit bin, Bin {}).each(narrow, number, link => bin.push(@layout, link))
  }
}

internal inline fn LinkPile.push(edit self, link: Link) {
  @bins[link.left >> @layout.offset_bits].push(@layout, link)
  @size += 1
}

// Returns where the next link with this left end will go.
internal fn LinkPile.next_spot(self, left: Int) -> Spot {
  bin = left >> @layout.offset_bits
  Spot { bin: u16(bin), index: @bins[bin].size(@layout) }
}

// If this link carries on from the one at the spot, lengthens that one and returns true.
internal fn LinkPile.lengthen(edit self, spot: Spot, link: Link) -> Bool {
  layout = @layout
  edit bin = @bins[spot.bin]
  (number, at) =
    (spot.index / layout.page_size(), spot.index % layout.page_size() * layout.stride())
  edit page = if number < bin.full.size { bin.full[number] } else { bin.open }
  earlier = layout.read(page, at, spot.bin)
  if (earlier.child, earlier.parent, earlier.right) != (link.child, link.parent, link.left) {
    return false
  }

  // A write spills into the next link's bytes.
  following = page.load_le64(at + layout.stride())
  layout.write(edit page, at, Link { ..earlier, right: link.right })
  page.store_le64(at + layout.stride(), following)
  true
}

// Returns the right end of each node's last link, as a child or a parent, or else 0.
internal simd fn LinkPile.reaches(self, node_count: Size) -> List<Int> {
  var reaches = List.filled(node_count, 0)
  for number, bin in @bins {
    bin.each(@layout, number, link => {
      reaches[Int(link.child)] = max(reaches[Int(link.child)], link.right)
      reaches[Int(link.parent)] = max(reaches[Int(link.parent)], link.right)
    })
  }

  reaches
}

// Hands over all the links, a list at a time, by their left ends and then in the order that they
// were added. The next few bins are sorted on other threads meanwhile.
internal fn LinkPile.drain<E>(take self, consume: nonblocking fn([Link]) fails E) fails E {
  layout = @layout
  var bins = take @bins, ready = List<List<Link>>(), next = 0
  while next < bins.size or not ready.is_empty() {
    var batch = List<(Size, Bin)>(), link_count = 0
    while next < bins.size and link_count < batch_links {
      link_count += bins[next].size(layout)
      if bins[next].used > 0 { batch.push((next, replace(edit bins[next], Bin {}))) }
      next += 1
    }

    if @size < batch_links {
      for (number, bin) in batch { consume(bin.sorted(layout, number)) }
    } else {
      ready = parallel.both_complete(
        () => for links in ready { consume(links) },
        () => parallel.map(batch, ((number, bin)) => bin.sorted(layout, number)),
      ).1
    }
  }
}

simd fn Bin.sorted(self, layout: Layout, number: Size) -> List<Link> {
  var links = List<Link>()
  links.reserve(@size(layout))
  @each(layout, number, link => links.push(link))
  links.sort_by_int(link => link.left)
  links
}
