// Which batches the dictionary accepts.
import ./entries { Link }
import ./samples { word }

fn put(id: EntryId, targets: [EntryId] = [], revision: Size = 0) -> Edit {
  links = targets.map(to => Link { to, audiences: [] })
  :put(Entry { ..word(id, "kupu", [:school], revision), links }, none)
}

// Makes these edits to a dictionary that has just the entry 1.
fn edited(edits: [Edit]) -> Dictionary {
  var dictionary = Dictionary()
  dictionary.put(word(1, "wai", [:school]), none)
  dictionary.edit_all(edits.map(change => Frozen.of(change)))
  dictionary
}

test "a batch's entries may link to later ones, and each edit raises one revision" {
  dictionary = edited([put(2, [3, 1]), put(3, [2]), :withdraw(1, [:school])])
  expect [1, 2, 3].map(id => dictionary.revision(id)) == [2, 1, 1]
  expect not dictionary.shows(1, :school)
}

test "a batch gets its first conflict or missing entry, and only then its first bad link" {
  absent = Edit.withdraw(9, [:school])
  expect edited([put(2, [8]), put(1), absent]) fails :entry(1, :conflict(1))
  expect edited([put(2, [8]), absent, put(1)]) fails :entry(9, :missing)
  expect edited([put(2, revision: 1)]) fails :entry(2, :conflict(0))
  expect edited([put(3, [2, 9]), put(2, [8])]) fails :entry(3, :bad_link(9))
  expect edited([put(2, [2])]) fails :entry(2, :bad_link(2))
  expect edited([put(2, [3, 3]), put(3)]) fails :entry(2, :bad_link(3))
}
