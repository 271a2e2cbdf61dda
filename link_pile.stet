// The links that a Builder has been given. They're dealt into bins by their left ends as they come,
// so that each bin can later be sorted in the cache, on a thread of its own, and then be freed.

part proofs/link_pile

import parallel
import ./link_table { Link, Node }
import ./proofs/bits { bytes_keep_field, holds, is_stored, largest_of, reads_back, stored_fields }
import ./rules { is_by_left }

const bin_bits = 8

// A bin's links are in pages of this many bytes, so it never has to be copied as it grows. The
// memory of smaller pages couldn't be used again until nearly all the bins had been freed.
const page_bytes = 1 << 16

// A link is its two nodes and then its span, each in as few bytes as it may need. The span is how
// far its left end is into the bin, and then its right end. If one word can't hold both, each has
// its own.
internal data Layout {
  pair_bytes: Int where 1 <= it <= 8,
  offset_bits: Int where 0 <= it <= 55,
  span_bytes: Int where 1 <= it <= 16,
} where if span_bytes <= 8 { offset_bits < 8 * span_bytes } else { span_bytes == 16 }

inline fn Layout.stride(self) -> Size { @pair_bytes + @span_bytes }

// Eight bytes are left over, since every word is read or written as that many.
fn Layout.page_size(self) -> Size { (page_bytes - 8) / @stride() }

inline fn low_bits(word: u64, count: Int) -> u64 { word & (u64.max_value() >> (64 - count)) }

inline fn Layout.write(self, edit page: [u8], at: Size, link: Link) {
  proved require @fits(link)
  claim @has_link(page, at, link)
  claim every i in 0..page.size { at <= i < at + @stride() + 8 or page[i] == (old page)[i] }

  (offset, right) = (u64(link.left & ((1 << @offset_bits) - 1)), u64(link.right))
  page.store_le64(at, u64(u32(link.child)) | (u64(u32(link.parent)) << (4 * @pair_bytes)))
  spec with_pair = page
  if @span_bytes <= 8 {
    page.store_le64(at + @pair_bytes, offset | (right << @offset_bits))
    proof stored_fields(
      with_pair,
      page,
      at + @pair_bytes,
      offset,
      @offset_bits,
      right,
      @right_bits(),
    )
  } else {
    page.store_le64(at + @pair_bytes, offset)
    spec with_offset = page
    page.store_le64(at + @pair_bytes + 8, right)
    proof span_has_two_words(
      with_pair,
      with_offset,
      page,
      at + @pair_bytes,
      offset,
      @offset_bits,
      right,
    )
  }

  proof link_is_written(self, old page, with_pair, page, at, link)
}

inline fn Layout.read(self, page: [u8], at: Size, bin: Size) -> Link {
  claim every link: Link {
    if @has_link(page, at, link) and @bin_of(link) == bin { result == link }
  } by {
    link_reads_back(self, page, at, link)
  }

  (pair, span) = (page.load_le64(at), page.load_le64(at + @pair_bytes))
  right = if @span_bytes <= 8 {
    low_bits(span, 8 * @span_bytes) >> @offset_bits
  } else {
    page.load_le64(at + @pair_bytes + 8)
  }

  Link {
    child: Node(u32(low_bits(pair, 4 * @pair_bytes))),
    parent: Node(u32(low_bits(pair >> (4 * @pair_bytes), 4 * @pair_bytes))),
    left: (bin << @offset_bits) | Int(span & ((u64(1) << @offset_bits) - 1)),
    right: Int(right),
  }
}

// Its links are in the order that they were added. `used` bytes of the open page hold the latest.
internal type Bin {
  open: List<u8> = [],
  used: Size = 0,
  full: List<List<u8>> = [],

  // What the pages stand for.
  links: ProofOnly<List<Link>> = proof_only([]),
}

fn Bin.size(self, layout: Layout) -> Size {
  claim if @is_laid_out(layout) { result == @links.size }

  @full.size * layout.page_size() + @used / layout.stride()
}

inline fn Bin.push(edit self, layout: Layout, link: Link) {
  proved require @is_laid_out(layout), layout.fits(link)
  claim @is_laid_out(layout), @used > 0, @links == old @links + [link]

  if @used + layout.stride() + 8 > @open.size { @make_room(proof_only(layout)) }
  spec before = self
  layout.write(edit @open, @used, link)
  @used += layout.stride()
  @links = proof_only(@links + [link])
  proof link_is_pushed(layout, before, self, link)
  @open.prefetch(@used + 64)
}

// The first page starts small, so that a few links take little memory.
fn Bin.make_room(edit self, layout: ProofOnly<Layout>) {
  proved require @is_laid_out(layout), @used + layout.stride() + 8 > @open.size
  claim @is_laid_out(layout), @used + layout.stride() + 8 <= @open.size, @links == old @links

  if @open.size < page_bytes {
    @open.grow_to(max(64, 4 * @open.size), 0)
    proof page_has_grown(layout, old self, self)
  } else {
    @full.push(replace(edit @open, List.filled(page_bytes, u8(0))))
    @used = 0
  }
}

inline fn Bin.page_count(self) -> Size {
  if @used == 0 { 0 } else { @full.size + 1 }
}

// Visits the links of one page, each with its index in the bin.
inline fn Bin.each_in_page(self, layout: Layout, number: Size, index: Size, visit: fn(Int, Link)) {
  page = if index < @full.size { @full[index][..] } else { @open[..] }
  count = if index < @full.size { layout.page_size() } else { @used / layout.stride() }
  first = index * layout.page_size()
  for at in 0..count {
    visit(first + at, layout.read(page, at * layout.stride(), number))
  }
}

// Where a link is in the pile.
internal data Spot { bin: u8, index: Size }

internal type LinkPile {
  layout: Layout,
  bins: List<Bin>,
  internal readonly size: Size = 0,

  // How many of the bins have been taken out.
  taken: Size = 0,

  // What it has made room for.
  internal readonly length: ProofOnly<Int>,
  internal readonly node_count: ProofOnly<Int> = proof_only(0),
}
  claim 0 < @length <= largest_of(@layout.right_bits()), @bins.size <= 256
  claim every bin in @bins {
    every link in bin.links { link.left < @length }
  }

  claim 0 <= @node_count <= largest_of(4 * @layout.pair_bytes) + 1
  claim every number, bin in @bins { bin.is_bin(@layout, number) }

// Every link that it holds.
internal spec fn LinkPile.links(self) -> [Link] {
  opaque
  @bins.flat_map(bin => bin.links)
}

internal spec fn LinkPile.at(self, spot: Spot) -> Link? {
  opaque
  if spot.bin < @bins.size { @bins[spot.bin].links.get(spot.index) } else { none }
}

// The links whose left ends are before this position have been taken out.
internal spec fn LinkPile.frontier(self) -> Int { min(@taken << @layout.offset_bits, @length) }

internal spec fn LinkPile.has_room_for(self, link: Link) -> Bool {
  Int(link.child) < @node_count
    and Int(link.parent) < @node_count
    and 0 <= link.left < link.right <= @length
}

internal fn LinkPile.new(length: Int) -> LinkPile {
  require length >= 1
  claim result.links() == [], result.frontier() == 0
  claim result.length == length, result.node_count == 0

  offset_bits = max(0, u64(length - 1).bit_width() - bin_bits)
  span_bits = offset_bits + u64(length).bit_width()
  layout = Layout {
    pair_bytes: 1,
    offset_bits,
    span_bytes: if span_bits <= 64 { span_bits.ceil_div(8) } else { 16 },
  }

  LinkPile {
    layout,
    bins: List.filled(((length - 1) >> offset_bits) + 1, Bin {}),
    length: proof_only(length),
  }
}

// Makes room for the number of the next node, before any link names it.
internal inline fn LinkPile.admit(edit self, node: Node) {
  proved require Int(node) == @node_count
  claim @node_count == Int(node) + 1, @length == old @length, @frontier() == (old self).frontier()
  claim @links() == (old self).links(), every spot: Spot { @at(spot) == (old self).at(spot) }

  if Int(node) >> (4 * @layout.pair_bytes) != 0 { @widen() }
  @node_count = proof_only(Int(node) + 1)
}

fn LinkPile.widen(edit self) {
  claim @layout.pair_bytes == old @layout.pair_bytes + 1,
    @layout.offset_bits == old @layout.offset_bits
  claim @length == old @length, @node_count == old @node_count, @taken == old @taken
  claim @bins.size == old @bins.size, every i, bin in @bins { bin.links == (old @bins)[i].links }

  narrow = @layout
  wide = Layout { ..narrow, pair_bytes: narrow.pair_bytes + 1 }
  for number, edit bin in @bins { bin = bin.widened(narrow, wide, number) }

  @layout = wide
}

fn Bin.widened(self, narrow: Layout, wide: Layout, number: Size) -> Bin {
  proved require @is_bin(narrow, number), wide.pair_bytes > narrow.pair_bytes
  proved require wide.offset_bits == narrow.offset_bits, wide.span_bytes == narrow.span_bytes
  claim result.is_bin(wide, number), result.links == @links

  var bin = Bin {}
  for page in 0..@page_count() {
    invariant bin.is_laid_out(wide), bin.used > 0 or bin.links.size == 0

    proof page_holds_links(self, narrow, page)
    @each_in_page(narrow, number, page, (at, link) => {
      invariant 0 <= at <= @links.size and bin.links == @links[..at]

      bin.push(wide, link)
    })
  }

  bin
}

internal inline fn LinkPile.push(edit self, link: Link) {
  proved require @has_room_for(link)
  claim every other: Link {
    @links().has(other) == (other == link or (old self).links().has(other))
  }

  claim every spot: Spot {
    if (old self).is_next_spot(spot, link.left) {
      (old self).at(spot) is none and @at(spot) == link
    } else {
      @at(spot) == (old self).at(spot)
    }
  }

  claim @length == old @length, @node_count == old @node_count, @frontier() == (old self).frontier()

  @bins[link.left >> @layout.offset_bits].push(@layout, link)
  @size += 1
  proof links_are_in_bins(old self)
  proof links_are_in_bins(self)
}

internal spec fn LinkPile.is_next_spot(self, spot: Spot, left: Int) -> Bool {
  opaque
  spot.bin == left >> @layout.offset_bits
    and spot.bin < @bins.size
    and spot.index == @bins[spot.bin].links.size
}

// Returns where the next link with this left end will go.
internal fn LinkPile.next_spot(self, left: Int) -> Spot {
  claim @is_next_spot(result, left)

  bin = left >> @layout.offset_bits
  Spot { bin: u8(bin), index: @bins[bin].size(@layout) }
}

// Gives the link at a spot another right end.
internal fn LinkPile.set_right(edit self, spot: Spot, right: Int) {
  proved require @at(spot) is not none, 0 <= right <= @length
  claim (old self).at(spot) is some(earlier)
    and @at(spot) == Link { ..earlier, right }
    and is_replaced((old self).links(), @links(), earlier, Link { ..earlier, right })
  claim every other: Spot { other == spot or @at(other) == (old self).at(other) }
  claim @length == old @length, @node_count == old @node_count, @frontier() == (old self).frontier()

  @bins[spot.bin].set_right(@layout, spot, right)
  proof links_are_in_bins(old self)
  proof links_are_in_bins(self)
}

internal spec fn is_replaced(before: [Link], after: [Link], earlier: Link, later: Link) -> Bool {
  before.has(earlier)
    and after.has(later)
    and (every link in before { link == earlier or after.has(link) })
    and (every link in after { link == later or before.has(link) })
}

inline fn Bin.set_right(edit self, layout: Layout, spot: Spot, right: Int) {
  proved require @is_bin(layout, spot.bin), spot.index < @links.size
  proved require 0 <= right <= largest_of(layout.right_bits())
  claim @is_bin(layout, spot.bin)
  claim @links == (old @links).with_item_at(spot.index, Link { ..(old @links)[spot.index], right })

  (number, at) =
    (spot.index / layout.page_size(), spot.index % layout.page_size() * layout.stride())
  proof link_is_at_index(self, layout, spot.index)
  edit page = if number < @full.size { @full[number] } else { @open }
  longer = Link { ..layout.read(page, at, spot.bin), right }
  layout.overwrite(edit page, at, longer)
  @links = proof_only(@links.with_item_at(spot.index, longer))
  proof link_is_replaced(layout, old self, self, spot.index)
}

inline fn Layout.overwrite(self, edit page: [u8], at: Size, link: Link) {
  proved require @fits(link)
  claim @has_link(page, at, link)
  claim every i in 0..page.size { at <= i < at + @stride() or page[i] == (old page)[i] }

  // A write spills into the next link's bytes.
  following = page.load_le64(at + @stride())
  @write(edit page, at, link)
  spec written = page
  page.store_le64(at + @stride(), following)
  proof link_is_kept(self, written, page, at, link)
}

// Returns, for each node, a position at or a little after the right end of its last link, as a
// child or a parent. Each part of the chromosome can have a thread, which keeps 32 bits of each
// position.
internal fn LinkPile.reaches(self, node_count: Size, part_count: Size) -> List<Int> {
  require part_count > 0
  claim result.size == node_count, every reach in result { reach >= 0 }
  claim every link in @links() { is_reached(link, result) }

  shift = max(0, @layout.offset_bits + bin_bits - 31)
  parts = parallel.filled_by(part_count, part => {
    @reaches_in(
      @bins.size * part / part_count,
      @bins.size * (part + 1) / part_count,
      node_count,
      shift,
    )
  })

  var reaches = List.filled(node_count, 0)
  reaches.parallel_chunks(1 << 16, (start, edit chunk) => {
    combine_reaches(parts, start, shift, edit chunk)
  })

  proof parts_reach_all(self, parts, shift, reaches)
  reaches
}

inline fn combine_reaches(parts: [List<u32>], start: Size, shift: Size, edit chunk: [Int]) {
  proved require shift <= 32
  claim every at, reach in chunk { is_furthest(parts, start + at, shift, reach) }

  for number, part in parts {
    invariant every at, reach in chunk {
      is_furthest(parts[..number], start + at, 0, reach) or number == 0
    }

    for at, reach in part[start..start + chunk.size] { chunk[at] = max(chunk[at], reach) }
  }

  for edit reach in chunk { reach = (reach << shift) | ((1 << shift) - 1) }
}

simd fn LinkPile.reaches_in(
  self,
  start: Size,
  end: Size,
  node_count: Size,
  shift: Size,
) -> List<u32> {
  claim result.size == node_count
  claim every number in start..min(end, @bins.size) {
    all_reach(@bins[number].links, shift, result)
  }

  var reaches = List.filled(node_count, u32(0))
  for number in start..end {
    @bins[number].extend_reaches(@layout, number, shift, edit reaches)
  }

  reaches
}

inline fn Bin.extend_reaches(self, layout: Layout, number: Size, shift: Size, edit reaches: [u32]) {
  proved require @is_bin(layout, number)
  claim every node, reach in reaches { reach >= (old reaches)[node] }
  claim all_reach(@links, shift, reaches)

  for page in 0..@page_count() {
    proof page_holds_links(self, layout, page)
    @each_in_page(layout, number, page, (at, link) => {
      invariant 0 <= at <= @links.size and all_reach(@links[..at], shift, reaches)

      reach = u32(link.right >> shift)
      reaches[Int(link.child)] = max(reaches[Int(link.child)], reach)
      reaches[Int(link.parent)] = max(reaches[Int(link.parent)], reach)
    })
  }
}

// Takes out the leftmost bin that has links, if any has.
internal fn LinkPile.take_bin(edit self) -> LooseBin? {
  spec before = (old self).links()
  spec from = (old self).frontier()

  claim @frontier() >= from
  claim every link: Link {
    if link.left >= @frontier() { @links().has(link) == before.has(link) }
  }

  claim if result is some(bin) {
    bin.start == from
      and bin.end == @frontier()
      and is_stretch(before, from, @frontier(), bin.links())
  } else {
    @frontier() == from and every link in before { link.left < from }
  }

  proof links_are_in_bins(self)
  for number in @taken..@bins.size {
    edit bin = @bins[number]
    if bin.used == 0 { continue }
    @taken = number + 1
    loose = LooseBin {
      layout: @layout,
      number,
      bin: replace(edit bin, Bin {}),
      start: proof_only(from),
      end: proof_only(min(@taken << @layout.offset_bits, @length)),
    }

    proof links_are_in_bins(self)
    return loose
  }

  none
}

// These are just the links of `all` whose left ends are in `start..end`.
internal spec fn is_stretch(all: [Link], start: Int, end: Int, links: [Link]) -> Bool {
  every link: Link {
    links.has(link) == (all.has(link) and start <= link.left < end)
  }
}

internal type LooseBin {
  layout: Layout,
  number: Size,
  bin: Bin,

  // It has the pile's links whose left ends are in `start..end`.
  internal readonly start: ProofOnly<Int>,
  internal readonly end: ProofOnly<Int>,
}
  claim @bin.is_bin(@layout, @number)

internal spec fn LooseBin.links(self) -> [Link] { @bin.links }

// The links whose left ends are in `start..end`, in that order.
internal data SortedBin { links: List<Link>, start: ProofOnly<Int>, end: ProofOnly<Int> }

internal spec fn SortedBin.is_part_of(self, all: [Link]) -> Bool {
  @start <= @end and is_stretch(all, @start, @end, @links) and is_by_left(@links)
}

// Sorts its links by their left ends, and then by the order that they were added.
internal simd fn LooseBin.sorted(self) -> SortedBin {
  claim is_permutation(result.links, @links()), is_by_left(result.links)
  claim result.start == @start, result.end == @end

  var links = List<Link>()
  links.reserve_exact(@bin.size(@layout))
  for page in 0..@bin.page_count() {
    invariant links == @bin.links[..@bin.page_start(@layout, page)]

    proof page_holds_links(@bin, @layout, page)
    @bin.each_in_page(@layout, @number, page, (at, link) => {
      invariant 0 <= at <= @bin.links.size and links == @bin.links[..at]

      links.push(link)
    })
  }

  links.sort_by_int(link => link.left)
  SortedBin { links, start: @start, end: @end }
}
