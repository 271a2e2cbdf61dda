// The family trees along a chromosome, stored as a succinct tree sequence.
//
// Neighboring trees share most of their parent links, so each link is stored once, with the stretch
// of chromosome that it covers. Give the trees to a Builder, and ask the Ancestry that it makes.

pub module

import ./ages { Ages }
import ./arrivals { is_rising }
import ./builder
import ./carriers
import ./cursor
import ./cut { cut_down }
import ./distances
import ./link_pile { LinkPile }
import ./link_table { LinkTable, boundaries_rise, pinned_nodes_stay }
import ./mutation_table { MutationTable }
import ./origin { Origin }
import ./packed { Packed }
import ./region
import ./rules {
  are_copies, are_rising, inherits, is_by_left, is_first_conflict, is_region, is_sound, is_tidy,
  names_bad_choice, say_the_same, stay_within,
}
import ./tree { Tree }

pub type Builder = builder.Builder
pub type Cursor = cursor.Cursor
pub type CutRefusal = cut.CutRefusal
pub type Distances = distances.Distances
pub type Link = link_table.Link
pub type Mutation = mutation_table.Mutation
pub type Node = link_table.Node
pub type OffChromosome = cursor.OffChromosome
pub type Place = mutation_table.Place
pub type Refusal = builder.Refusal
pub type Region = region.Region

// Trees within both of these sizes are small. A cursor on those can afford a bit for each animal
// and slot, and keeps no lists of children unless it's asked to. carrier_finder.stet says when it
// uses the bits.
const most_small_slots = 16_384
const most_small_animals = 4096

// The trees of one chromosome. Its methods require its own nodes and mutations, and a cut has
// different numbers for those than its original.
pub type Ancestry {
  // Positions run from 0 up to but not including this.
  pub readonly length: Int,

  // The nodes that were added as animals, in rising order.
  pub readonly animals: List<Node>,
  internal readonly ages: Ages,
  animal_flags: Packed,
  internal readonly table: LinkTable,
  internal readonly mutations: MutationTable,

  // Tree t has the mutations of the ranks `mutation_starts[t]..mutation_starts[t + 1]`.
  internal readonly mutation_starts: Packed,

  // No answer depends on this, so the tests clear it to try the code for large trees.
  internal readonly has_small_trees: Bool,

  // It's none unless this is a cut.
  origin: Origin? = none,

  // Every link that its Builder accepted.
  pub readonly given: ProofOnly<List<Link>>,
}
  // The stored links give just the trees that were given, and each is stored once.
  claim say_the_same(@table.plan.links, @given), is_tidy(@table.plan.links)
  claim every place in @mutations.places {
    0 <= place.position < @length and Int(place.node) < @ages.size()
  }
  claim are_rising(@animals), every animal in @animals { Int(animal) < @ages.size() }
  claim flags_animals(@animal_flags.numbers, @animals)
  claim if @has_small_trees { @table.pins(@animals) }
  claim @table.length == @length, @table.plan.slots.size == @ages.size()
  claim every link in @given { is_sound(link, @ages.list(), @length) }

// Every mutation that its Builder accepted, by number.
pub spec fn Ancestry.places(self) -> [Place] { @mutations.places }

// For a cut, the number that each of its nodes had in the original.
pub spec fn Ancestry.node_origins(self) -> [Int] {
  if @origin is some(origin) { origin.nodes.list() } else { [] }
}

pub spec fn Ancestry.mutation_origins(self) -> [Int] {
  if @origin is some(origin) { origin.mutations.list() } else { [] }
}

// Its nodes are some of the original's, in their order and with their ages. The kept animals are
// all there, and only they are animals.
pub spec fn Ancestry.has_nodes_of(self, original: Ancestry, kept: [Node]) -> Bool {
  is_rising(@node_origins())
    and (every animal in kept { @node_origins().has(Int(animal)) })
    and are_copies(@ages.list(), @animals, @node_origins(), original.ages.list(), kept)
}

// Its mutations are some of the original's, in their order and at their positions.
pub spec fn Ancestry.has_mutations_of(self, original: Ancestry) -> Bool {
  origins = @mutation_origins()
  origins.size == @places().size and is_rising(origins) and every number, was in origins {
    @places().get(number)?.position == original.places().get(was)?.position
  }
}

// Both are cuts with the same nodes and trees. Its mutations are some of the other's, in their
// order and at their places.
pub spec fn Ancestry.is_thinned_from(self, full: Ancestry) -> Bool {
  origins = @mutation_origins()
  @is_cut()
    and (@length, @animals, @given) == (full.length, full.animals, full.given)
    and identical(@ages, full.ages)
    and identical(@table, full.table)
    and @node_origins() == full.node_origins()
    and origins.size == @places().size
    and is_rising(origins)
    and every number, was in origins {
      any other, same in full.mutation_origins() {
        same == was and full.places().get(other) == @places().get(number)
      }
    }
}

// In small trees, the animals have the slots from 1 all along the chromosome.
internal proof fn animals_keep_slots(ancestry: Ancestry, tree: Int) {
  require ancestry.has_small_trees
  claim ancestry.animals.size < ancestry.table.tenancy.slot_count
  claim every at, animal in ancestry.animals { ancestry.table.slot_at(tree, animal) == at + 1 }

  pinned_nodes_stay(ancestry.table, ancestry.animals, tree)
}

spec fn flags_animals(flags: [Int], animals: [Node]) -> Bool {
  every node, flag in flags { (flag == 1) == animals.any(animal => Int(animal) == node) }
}

// Whether this list has just the animals that carry a mutation, in rising order.
pub spec fn Ancestry.are_carriers(self, nodes: [Node], mutation: Mutation) -> Bool {
  are_rising(nodes) and every node: Node {
    nodes.has(node) == (@animals.has(node) and inherits(@given, @places(), node, Int(mutation)))
  }
}

internal fn Ancestry.of(
  length: Int,
  take animals: List<Node>,
  take ages: Ages,
  take links: LinkPile,
  take mutations: MutationTable,
  given: ProofOnly<List<Link>>,
) -> Ancestry fails Refusal {
  proved require length > 0, links.frontier() == 0, say_the_same(links.links(), given)
  proved require every link in links.links() { 0 <= link.left < link.right <= length }
  proved require every link in given { is_sound(link, ages.list(), length) }
  proved require every place in mutations.places {
    0 <= place.position < length and Int(place.node) < ages.size()
  }

  proved require are_rising(animals), every animal in animals { Int(animal) < ages.size() }
  claim if fails refusal { is_first_conflict(links.links(), refusal) }
  claim if succeeds {
    result.given == given
      and result.places() == mutations.places
      and result.length == length
      and result.animals == animals
      and result.ages.list() == ages.list()
  }

  var animal_flags = Packed.zeros(1, ages.size())
  for at, animal in animals {
    invariant animal_flags.size == ages.size(), flags_animals(animal_flags.numbers, animals[..at])

    animal_flags.set(Int(animal), 1)
  }

  has_few_animals = animals.size <= most_small_animals
  table = LinkTable.of(links, length, ages.size(), if has_few_animals { animals[..] } else { [] })
  Ancestry {
    length,
    animals,
    ages,
    animal_flags,
    has_small_trees: has_few_animals and table.tenancy.slot_count <= most_small_slots,
    mutation_starts: mutations.tree_starts(table),
    table,
    mutations,
    given,
  }
}

pub fn Ancestry.node_count(self) -> Size { @ages.size() }

pub fn Ancestry.link_count(self) -> Size { @table.size() }

pub fn Ancestry.mutation_count(self) -> Size { @mutations.size() }

// Neighboring stretches that have the same links count as one tree.
pub fn Ancestry.tree_count(self) -> Size { @table.tree_count() }

pub fn Ancestry.age(self, node: Node) -> Int {
  require Int(node) < @node_count()
  claim result == @ages.list()[Int(node)]

  @ages.of(node)
}

pub fn Ancestry.is_animal(self, node: Node) -> Bool {
  require Int(node) < @node_count()
  claim result == @animals.has(node)

  @animal_flags.at(Int(node)) == 1
}

pub fn Ancestry.place(self, mutation: Mutation) -> Place {
  require 0 <= Int(mutation) < @mutation_count()
  claim result == @places()[Int(mutation)]

  @mutations.place(mutation)
}

// Returns the animals that carry a mutation. To ask about many, `Cursor.carriers` is much faster if
// they're in order of position.
pub fn Ancestry.carriers(self, mutation: Mutation) -> List<Node> {
  claim @are_carriers(result, mutation)

  tree = Tree(@table, @table.tree_at(@place(mutation).position))
  carriers.by_new_forest(self, tree, mutation)
}

// Works out the distance for every pair of animals. The result takes 16 to 32 bytes a pair, or
// several times that if the oldest age times the length nears or passes 2^64.
pub fn Ancestry.distances(self) -> Distances { Distances.of(self, @animals) }

// Works it out just for the pairs of these nodes, which needn't be animals.
pub fn Ancestry.distances_among(self, nodes: [Node]) -> Distances {
  require nodes.all(node => Int(node) < @node_count())

  Distances.of(self, nodes)
}

// Returns a new ancestry of just these animals, on just these regions. If the regions are left out,
// it keeps the whole chromosome. Both may come in any order, and repeat or overlap.
//
// It leaves out each mutation that fewer than `min_carriers` of these animals carry, unless its
// carriers would then inherit another that stays at the same position.
pub fn Ancestry.cut(
  self,
  animals: [Node],
  regions: [Region]? = none,
  min_carriers: Int = 1,
) -> Ancestry fails CutRefusal {
  spec chosen = regions else [Region { left: 0, right: @length }][..]

  claim succeeds
    == ((every node in animals { @animals.has(node) })
      and (every each in chosen { is_region(each, @length) })
      and min_carriers >= 1)
  claim if fails refusal {
    names_bad_choice(refusal, animals, chosen, min_carriers, @animals, @length)
  }

  claim if succeeds {
    result.is_cut()
      and result.length == @length
      and result.has_nodes_of(self, animals)
      and result.has_mutations_of(self)
      and stay_within(chosen, result.given, result.places())
  }

  // As a `require`, this would give a slow-guard warning to each caller that cuts in a loop.
  if animals.any(node => Int(node) >= @node_count()) { panic("a node to keep doesn't exist") }

  whole = [Region { left: 0, right: @length }]
  cut_down(self, animals, regions else whole[..], min_carriers)
}

internal fn Ancestry.with_origin(take self, take origin: Origin) -> Ancestry {
  claim identical(result, Ancestry { ..old self, origin })

  @origin = origin
  self
}

// Returns a cut with just these of its mutations, which have to be in rising order.
internal fn Ancestry.with_only_mutations(take self, numbers: [Int]) -> Ancestry {
  claim result.is_thinned_from(old self)

  mutations = @mutations.only(numbers, @length, @node_count())
  Origin { nodes, mutations: before } = @cut_origin()
  origin = Origin { nodes, mutations: before.only(numbers) }
  Ancestry { ..self, mutation_starts: mutations.tree_starts(@table), mutations, origin }
}

// Whether `cut` made it. The four calls below require that. For them, the original is the ancestry
// that `cut` was called on, even if that was a cut too.
pub fn Ancestry.is_cut(self) -> Bool { @origin is not none }

// Returns which node this was in the original.
pub fn Ancestry.original_node(self, node: Node) -> Node {
  require Int(node) < @node_count()
  claim @node_origins().get(Int(node)) == Int(result)

  Node(@cut_origin().nodes.original(Int(node)))
}

pub fn Ancestry.original_mutation(self, mutation: Mutation) -> Mutation {
  require 0 <= Int(mutation) < @mutation_count()
  claim @mutation_origins().get(Int(mutation)) == Int(result)

  Mutation(@cut_origin().mutations.original(Int(mutation)))
}

// Returns which node one of the original's became, or none if it's gone. The original has to have
// had that node.
pub fn Ancestry.node_from_original(self, node: Node) -> Node? {
  claim if result is some(own) {
    @node_origins().get(Int(own)) == Int(node)
  } else {
    not @node_origins().has(Int(node))
  }

  Node(try @cut_origin().nodes.number_of(Int(node)))
}

pub fn Ancestry.mutation_from_original(self, mutation: Mutation) -> Mutation? {
  claim if result is some(own) {
    @mutation_origins().get(Int(own)) == Int(mutation)
  } else {
    not @mutation_origins().has(Int(mutation))
  }

  Mutation(try @cut_origin().mutations.number_of(Int(mutation)))
}

fn Ancestry.cut_origin(self) -> read Origin {
  @origin else panic("this ancestry isn't a cut, so it has no original")
}

// Returns a cursor on the leftmost tree. Moving a cursor is much cheaper than making another.
pub fn Ancestry.first_tree(self) -> Cursor {
  claim identical(result.source(), self), result.is_at(0)

  proof boundaries_rise(@table)
  Cursor.at_tree(self, 0)
}

pub fn Ancestry.last_tree(self) -> Cursor {
  claim identical(result.source(), self), result.is_at(@length - 1)

  proof boundaries_rise(@table)
  Cursor.at_tree(self, @tree_count() - 1)
}

pub fn Ancestry.tree_at(self, position: Int) -> Cursor fails OffChromosome {
  claim succeeds == (0 <= position < @length)
  claim if succeeds { identical(result.source(), self) and result.is_at(position) }

  Cursor.at_tree(self, @tree_index(position))
}

internal fn Ancestry.tree_index(self, position: Int) -> Size fails OffChromosome {
  if not 0 <= position < @length { fail OffChromosome { position } }
  @table.tree_at(position)
}

// Returns every link with its whole span, in order of their left ends.
pub fn Ancestry.links(self) -> List<Link> {
  claim say_the_same(result, @given),
    is_tidy(result),
    is_by_left(result),
    result.size == @link_count()

  @table.list()
}

// Returns about how much memory it takes.
pub fn Ancestry.byte_size(self) -> Size {
  4 * @animals.size
    + @ages.byte_size()
    + @animal_flags.byte_size()
    + @table.byte_size()
    + @mutations.byte_size()
    + @mutation_starts.byte_size()
    + (@origin?.byte_size() else 0)
}
