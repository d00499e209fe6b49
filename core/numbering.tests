test "no two changes share a shortcut" {
  letters: List<Text> = ["A", "C", "G", "T"]
  pairs = letters.flat_map(a => letters.map(b => a + b))
  words = letters + pairs + pairs.flat_map(a => letters.map(b => a + b))
  changes = words.map(word => Change.insertion(word)) + List.filled_by(127, n => Change.gap(n + 1))
  shortcuts = Set.of(changes.map(change => shortcut(change)))
  expect shortcuts.size == changes.size and not shortcuts.has(0)
  expect shortcut(:insertion(each("N", "ANA", "ACGT"))) == 0 and shortcut(:gap(128)) == 0
}
