import ancestry { Mutation }
import system { FakeDisk }
import ./genealogy { simulate_study }

with Fs, Disk, FileInfo, FileControl = FakeDisk.new()

// Its links fill more than one piece of the file.
test "a saved study builds the same ancestry as the one in memory" {
  study = simulate_study(10, 2000)
  study.save("study")
  (saved, trees) = (StudyFile.open("study").built(), study.built())
  expect saved.length == trees.length and saved.animals == trees.animals
  expect saved.links() == trees.links() and saved.tree_count() == 2000
  expect List.filled_by(saved.node_count(), node => saved.age(Node(node))) == study.ages
  expect List.filled_by(saved.mutation_count(), at => saved.place(Mutation(at))) == study.places
}
