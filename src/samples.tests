// Short ways to write layouts in tests.
import ./layout { Boundary, Content, Count, Field, Meaning, Order, Shape, Site, Step, Width }

pub fn step(take shape: Shape) -> Step { Step { shape, site: Site { file: "a.go", line: 1 } } }

pub fn holding(take content: Content, take width: Width, order: Order = :big) -> Step {
  step(:field(Field { width, order, meaning: Meaning { content } }))
}

pub fn named(name: Str, bits: Size, order: Order = :big) -> Step {
  holding(:value([name], none), :bits(bits), order)
}

pub fn repeat(take count: Count) -> Step { step(:repeat(count)) }

pub fn pad_to(boundary: Boundary) -> Step { holding(:filler, :up_to(boundary), :unordered) }
