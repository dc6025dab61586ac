import ./recipe { Recipe }
import ./spot { Divider }

const ruby = Recipe(:red, :red, :red)

test "a shell stays shut until its fuse has burned down" {
  lit = Lit(Shell(), 100, 0)
  expect lit.open(99) is none
  expect lit.open(100) is not none
}

test "each divider in the way holds the flame up, for pellets and for fuses" {
  var packed = Shell()
  for x in [100, 300, 500] {
    packed.pack(Piece { at: Spot(x, 0), filling: :pellet(ruby) })
  }

  packed.pack(Piece { at: Spot(800, 0), filling: :shell(Shell(), :short) })
  packed.pack(Piece { at: Spot(-800, 0), filling: :shell(Shell(), :long) })
  for x in [200, 400] {
    packed.divide(Divider { from: Spot(x, -50), to: Spot(x, 50) })
  }

  freed = Lit(packed, 100, 0).open(100) else panic("the shell is due")
  times = freed.map(thing => match thing {
    :pellet(_, _, catches_at) => catches_at
    :shell(_, inner) => inner.opens_at
  })

  expect times == [100, 120, 140, 140 + 36, 100 + 100]
}

fn holding(inner: Shell, fuse: Fuse, dividers: Int) -> Shell {
  var packed = Shell()
  packed.pack(Piece { at: Spot(800, 0), filling: :shell(inner, fuse) })
  for k in 1..=dividers {
    packed.divide(Divider { from: Spot(k * 10, -50), to: Spot(k * 10, 50) })
  }

  expect packed.dividers_before(Spot(800, 0)) == dividers
  packed
}

fn nested_in(holder: Lit) -> Lit {
  some([:shell(_, inner)]) = holder.open(holder.opens_at) else panic("it holds one shell")
  inner
}

test "no number of dividers holds up a shell on together" {
  expect nested_in(Lit(holding(Shell(), :together, each(0..=36)), 500, 0)).opens_at == 590
}

test "three deep, together counts from the outermost burst, but never opens before its holder" {
  (fuse, dividers, holder_at, inner_at) = each(
    (Fuse.short, 0, 36, 90),
    (Fuse.medium, 1, 86, 90),
    (Fuse.together, 0, 90, 91),
    (Fuse.short, 3, 96, 97),
    (Fuse.long, 0, 100, 101),
    (Fuse.long, 36, 820, 821),
  )

  holder = nested_in(Lit(holding(holding(Shell(), :together, each(0, 6)), fuse, dividers), 500, 0))
  expect (holder.opens_at, nested_in(holder).opens_at) == (500 + holder_at, 500 + inner_at)
}

test "a shell inside one on together counts from that one's opening" {
  (fuse, ticks) = each((Fuse.short, 36), (Fuse.medium, 66), (Fuse.long, 100))
  holder = nested_in(Lit(holding(holding(Shell(), fuse, 1), :together, 2), 500, 0))
  expect nested_in(holder).opens_at == 590 + 20 + ticks
}
