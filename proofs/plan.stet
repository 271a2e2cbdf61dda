// What a LinkTable holds, as plain lists: the joined links, and the slots that their nodes have.

import ../link_table { Link, Node }
import ../rules { is_by_left, is_tidy }
import ../tenancy { tenant_after }

pub spec data Plan {
  links: List<Link>,

  // Each node's slot, the slots' first tenants, and every change of tenant.
  slots: List<Int>,
  first_tenants: List<u32>,
  changes: List<(u32, u32)>,

  // How many changes come before each link's own, and last how many there are.
  marks: List<Int>,
}

pub spec fn Plan.tenant(self, count: Int, slot: Int) -> u32 {
  tenant_after(@first_tenants, @changes, count, slot)
}

pub spec fn Plan.slot(self, node: Node) -> Int { @slots.get(Int(node)) else 0 }

pub spec fn Plan.is_housed(self, link: Link, count: Int) -> Bool {
  @tenant(count, @slot(link.child)) == u32(link.child)
    and @tenant(count, @slot(link.parent)) == u32(link.parent)
}

// A link's nodes keep their slots for as long as the later links start within its span.
pub spec fn Plan.keeps_tenants(self) -> Bool {
  opaque
  @marks.size == @links.size + 1 and every last in 0..@links.size {
    every i in 0..last + 1 {
      @links[last].left > @links[i].right or @is_housed(@links[i], @marks[last + 1])
    }
  }
}

pub spec fn Plan.is_valid(self) -> Bool {
  is_by_left(@links)
    and is_tidy(@links)
    and (every link in @links {
      0 <= link.left < link.right and @slot(link.child) > 0 and @slot(link.parent) > 0
    })
    and @marks.size == @links.size + 1
    and @marks[0] == 0
    and @marks[@links.size] == @changes.size
    and (every mark in @marks { 0 <= mark <= @changes.size })
    and (every i in 1..@marks.size { @marks[i - 1] <= @marks[i] })
    and @keeps_tenants()
}
