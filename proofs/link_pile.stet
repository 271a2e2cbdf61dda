part of link_pile

// How one link is laid out.

spec fn Layout.right_bits(self) -> Int {
  if @span_bytes <= 8 { 8 * @span_bytes - @offset_bits } else { 64 }
}

spec fn Layout.bin_of(self, link: Link) -> Int { link.left >> @offset_bits }

spec fn Layout.offset_of(self, link: Link) -> Int { link.left & ((1 << @offset_bits) - 1) }

spec fn Layout.fits(self, link: Link) -> Bool {
  Int(link.child) <= largest_of(4 * @pair_bytes)
    and Int(link.parent) <= largest_of(4 * @pair_bytes)
    and 0 <= link.left
    and 0 <= link.right <= largest_of(@right_bits())
}

spec fn Layout.right_start(self) -> Int {
  if @span_bytes <= 8 { @offset_bits } else { 64 }
}

spec fn Layout.has_link(self, page: [u8], at: Int, link: Link) -> Bool {
  opaque
  0 <= at <= page.size - @stride()
    and @fits(link)
    and holds(page, 8 * at, 4 * @pair_bytes, Int(link.child))
    and holds(page, 8 * at + 4 * @pair_bytes, 4 * @pair_bytes, Int(link.parent))
    and holds(page, 8 * (at + @pair_bytes), @offset_bits, @offset_of(link))
    and holds(page, 8 * (at + @pair_bytes) + @right_start(), @right_bits(), link.right)
}

proof fn span_has_two_words(
  before: [u8],
  between: [u8],
  after: [u8],
  at: Int,
  offset: u64,
  bits: Int,
  right: u64,
) {
  require 0 <= bits <= 55, offset <= largest_of(bits), right <= largest_of(64)
  require is_stored(before, between, at, offset), is_stored(between, after, at + 8, right)
  claim holds(after, 8 * at, bits, offset), holds(after, 8 * at + 64, 64, right)

  stored_fields(before, between, at, 0, 0, offset, bits)
}

proof fn link_is_written(
  layout: Layout,
  before: [u8],
  with_pair: [u8],
  page: [u8],
  at: Int,
  link: Link,
) {
  spec bits = 4 * layout.pair_bytes
  spec span = at + layout.pair_bytes

  require layout.fits(link), page.size == before.size, 0 <= at <= page.size - layout.stride()
  require is_stored(before, with_pair, at, u64(u32(link.child)) | (u64(u32(link.parent)) <<% bits))
  require every i in at..span { page[i] == with_pair[i] }
  require holds(page, 8 * span, layout.offset_bits, layout.offset_of(link))
  require holds(page, 8 * span + layout.right_start(), layout.right_bits(), link.right)

  claim layout.has_link(page, at, link)

  stored_fields(before, with_pair, at, u32(link.child), bits, u32(link.parent), bits)
}

proof fn link_reads_back(layout: Layout, page: [u8], at: Int, link: Link) {
  spec bits = 4 * layout.pair_bytes
  spec span = at + layout.pair_bytes

  require layout.has_link(page, at, link),
    0 <= at,
    span + (if layout.span_bytes <= 8 { 8 } else { 16 }) <= page.size

  claim low_bits(page.load_le64(at), bits) == Int(link.child)
  claim low_bits(page.load_le64(at) >> bits, bits) == Int(link.parent)
  claim (layout.bin_of(link) << layout.offset_bits)
      | Int(page.load_le64(span) & ((u64(1) << layout.offset_bits) - 1))
    == link.left
  claim link.right
    == largest_of(64)
      & if layout.span_bytes <= 8 {
        low_bits(page.load_le64(span), 8 * layout.span_bytes) >> layout.offset_bits
      } else {
        page.load_le64(span + 8)
      }

  reads_back(page, at, 0, bits, Int(link.child))
  reads_back(page, at, bits, bits, Int(link.parent))
  reads_back(page, span, 0, layout.offset_bits, layout.offset_of(link))
  left_is_rejoined(link.left, layout.offset_bits)
  if layout.span_bytes <= 8 {
    reads_back(page, span, layout.offset_bits, layout.right_bits(), link.right)
  } else {
    reads_back(page, span + 8, 0, 64, link.right)
  }
}

proof fn left_is_rejoined(left: Int, bits: Int) {
  require 0 <= left <= Int.max_value(), 0 <= bits <= 55
  claim ((left >> bits) << bits) | (left & ((1 << bits) - 1)) == left by bits
}

proof fn link_is_kept(layout: Layout, before: [u8], after: [u8], at: Int, link: Link) {
  spec end = at + layout.stride()

  require layout.has_link(before, at, link), 0 <= at, end <= before.size <= after.size
  require every i in at..end { after[i] == before[i] }

  claim layout.has_link(after, at, link)
}

// How a bin's links are laid out in its pages.

spec fn Bin.page(self, number: Int) -> [u8] {
  if 0 <= number < @full.size { @full[number] } else { @open }
}

spec fn Bin.has_in_pages(self, layout: Layout) -> Bool {
  opaque
  size = layout.page_size()
  every i, link in @links {
    layout.has_link(@page(i / size), i % size * layout.stride(), link)
  }
}

spec fn Bin.is_laid_out(self, layout: Layout) -> Bool {
  @open.size is 0 | 64 | 256 | 1024 | 4096 | 16_384 | 65_536
    and (@used == 0 or @used + 8 <= @open.size)
    and @used % layout.stride() == 0
    and @links.size == @full.size * layout.page_size() + @used / layout.stride()
    and @has_in_pages(layout)
}

spec fn Bin.is_bin(self, layout: Layout, number: Int) -> Bool {
  @is_laid_out(layout)
    and (@used > 0 or @links.size == 0)
    and every link in @links { layout.fits(link) and layout.bin_of(link) == number }
}

// The index of a page's first link.
spec fn Bin.page_start(self, layout: Layout, number: Int) -> Int {
  claim 0 <= result <= @links.size

  max(0, min(number * layout.page_size(), @links.size))
}

proof fn link_is_in_page(bin: Bin, layout: Layout, number: Int, at: Int) {
  spec index = number * layout.page_size() + at

  require bin.is_laid_out(layout), 0 <= number <= bin.full.size
  require 0
    <= at
    < if number < bin.full.size { layout.page_size() } else { bin.used / layout.stride() }

  claim 0 <= index < bin.links.size
    and layout.has_link(bin.page(number), at * layout.stride(), bin.links[index])

  index_splits(number, at, layout.page_size())
}

proof fn page_holds_links(bin: Bin, layout: Layout, number: Int) {
  spec first = number * layout.page_size()
  spec count = if number < bin.full.size { layout.page_size() } else { bin.used / layout.stride() }

  require bin.is_laid_out(layout), 0 <= number <= bin.full.size

  claim bin.page_start(layout, number) == first, bin.page_start(layout, number + 1) == first + count
  claim every i in first..first + count {
    layout.has_link(bin.page(number), (i - first) * layout.stride(), bin.links[i])
  } by {
    link_is_in_page(bin, layout, number, i - first)
  }
}

proof fn link_is_at_index(bin: Bin, layout: Layout, index: Int) {
  spec size = layout.page_size()
  spec at = index % size * layout.stride()

  require bin.is_laid_out(layout), 0 <= index < bin.links.size

  claim layout.has_link(bin.page(index / size), at, bin.links[index])
  claim 0 <= index / size <= bin.full.size, 0 <= at <= bin.page(index / size).size - layout.stride()
  claim index / size < bin.full.size or at + layout.stride() <= bin.used
}

proof fn page_has_grown(layout: Layout, before: Bin, after: Bin) {
  spec size = layout.page_size()

  require before.is_laid_out(layout), after.full == before.full, after.links == before.links
  require before.used <= before.open.size <= after.open.size
  require every i in 0..before.used { after.open[i] == before.open[i] }

  claim after.has_in_pages(layout)

  prove every i, link in after.links {
    layout.has_link(after.page(i / size), i % size * layout.stride(), link)
  } by {
    link_is_at_index(before, layout, i)
    if i / size == before.full.size {
      link_is_kept(layout, before.open, after.open, i % size * layout.stride(), link)
    }
  }
}

proof fn link_is_pushed(layout: Layout, before: Bin, after: Bin, link: Link) {
  require before.is_laid_out(layout),
    after.full == before.full,
    after.links == before.links + [link]
  require after.used == before.used + layout.stride(), after.used + 8 <= after.open.size
  require after.open.size == before.open.size, layout.has_link(after.open, before.used, link)
  require every i in 0..before.used { after.open[i] == before.open[i] }
  claim after.is_laid_out(layout)

  between = Bin { ..before, open: after.open }
  page_has_grown(layout, before, between)
}

proof fn link_is_replaced(layout: Layout, before: Bin, after: Bin, index: Int) {
  spec size = layout.page_size()
  spec at = index % size * layout.stride()
  spec page = after.page(index / size)

  require before.is_laid_out(layout), 0 <= index < before.links.size
  require after.full.size == before.full.size, after.links.size == before.links.size
  require every i in 0..after.links.size { i == index or after.links[i] == before.links[i] }
  require every number in 0..=after.full.size {
    number == index / size or after.page(number) == before.page(number)
  }

  require page.size == before.page(index / size).size, layout.has_link(page, at, after.links[index])
  require every i in 0..page.size {
    at <= i < at + layout.stride() or page[i] == before.page(index / size)[i]
  }

  claim after.has_in_pages(layout)

  prove every i, link in after.links {
    layout.has_link(after.page(i / size), i % size * layout.stride(), link)
  } by {
    link_is_at_index(before, layout, i)
    if i != index and i / size == index / size {
      link_is_kept(layout, before.page(i / size), page, i % size * layout.stride(), link)
    }
  }
}

// The whole pile.

proof fn links_are_in_bins(pile: LinkPile) {
  claim every link: Link {
    pile.links().has(link)
      == (0 <= pile.layout.bin_of(link) < pile.bins.size
        and pile.bins[pile.layout.bin_of(link)].links.has(link))
  }
}

// The nodes' reaches.

internal spec fn is_reached(link: Link, reaches: [Int]) -> Bool {
  Int(link.child) < reaches.size
    and Int(link.parent) < reaches.size
    and link.right <= reaches[Int(link.child)]
    and link.right <= reaches[Int(link.parent)]
}

spec fn all_reach(links: [Link], shift: Size, reaches: [u32]) -> Bool {
  every link in links {
    Int(link.child) < reaches.size
      and Int(link.parent) < reaches.size
      and shift < 64
      and link.right >> shift <= reaches[Int(link.child)]
      and link.right >> shift <= reaches[Int(link.parent)]
  }
}

spec fn is_furthest(parts: [List<u32>], node: Int, shift: Size, reach: Int) -> Bool {
  every part in parts {
    0 <= node < part.size and reach >= ((Int(part[node]) + 1) << shift) - 1
  }
}

proof fn parts_reach_all(pile: LinkPile, parts: [List<u32>], shift: Size, reaches: [Int]) {
  spec count = pile.bins.size

  require parts.size > 0, shift <= 32, every part in parts { part.size == reaches.size }
  require every node, reach in reaches { is_furthest(parts, node, shift, reach) }
  require every at, part in parts {
    every number in count * at / parts.size..count * (at + 1) / parts.size {
      if 0 <= number < count { all_reach(pile.bins[number].links, shift, part) }
    }
  }

  claim every link in pile.links() { is_reached(link, reaches) }
  claim every reach in reaches { reach >= 0 }

  links_are_in_bins(pile)
  prove every link in pile.links() { is_reached(link, reaches) } by {
    number = pile.layout.bin_of(link)
    at = part_of(number, count, parts.size, parts.size)
    shift_rounds_down(link.right, shift, parts[at][Int(link.child)])
  }
}

// Which of the first `end` parts has a bin.
spec fn part_of(number: Int, count: Int, part_count: Int, end: Int) -> Int {
  require part_count > 0, end >= 0, 0 <= number < count * end / part_count
  decreases end
  claim 0 <= result < end, count * result / part_count <= number < count * (result + 1) / part_count

  if number < count * (end - 1) / part_count {
    part_of(number, count, part_count, end - 1)
  } else {
    end - 1
  }
}

proof fn shift_rounds_down(position: Int, shift: Size, reach: Int) {
  require shift <= 32, 0 <= position, position >> shift <= reach
  claim position < (reach + 1) << shift
}
