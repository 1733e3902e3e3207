fn below(address: Address, keys: [Key]) -> Address { Address { ..address, keys } }

test "a part is stored without changing the others" {
  var memory = Memory()
  record = memory.allocate(:zero)
  expect memory.store(below(record, [:field("A"), :item(1)]), :slot(Slot { step: 0 }))
  expect memory.load(below(record, [:field("A"), :item(1)])) == :slot(Slot { step: 0 })
  expect memory.load(below(record, [:field("A"), :item(0)])) == :zero
  expect memory.load(below(record, [:field("B")])) == :zero
}

test "a part of the writer's record is named by its path, and can't be changed" {
  var memory = Memory()
  record = memory.allocate(:input(""))
  expect memory.load(below(record, [:field("A"), :item(2), :field("B")])) == :input("A[2].B")
  expect not memory.store(below(record, [:field("A")]), :integer(1))
}

test "slots are found through pointers, even in a cycle" {
  var memory = Memory()
  record = memory.allocate(:zero)
  position = memory.allocate(
    :parts(Map.of_pairs([(Key.field("Lat"), Value.scaled(:slot(Slot { step: 4 }), []))]), :zero)
  )
  expect memory.store(below(record, [:field("Pos")]), :pointer(position))
  expect memory.store(below(position, [:field("Owner")]), :pointer(record))
  expect memory.slots_in(:pointer(record), "")
    == [Place { slot: Slot { step: 4 }, path: "Pos.Lat" }]
}
