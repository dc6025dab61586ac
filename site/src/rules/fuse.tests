import ./recipe { Recipe }
import ./spot { Divider }

const ruby = Recipe(:red, :red, :red)

test "a shell stays shut until its fuse has burned down" {
  lit = Lit(Shell(), 100, 0)
  expect lit.open(99) is none
  expect lit.open(100) is not none
}

test "each divider in the way holds the flame up, for pellets and for fuses" {
  var packed = Shell()
  for x in [100, 300, 500] {
    packed.pack(Piece { at: Spot(x, 0), filling: :pellet(ruby) })
  }

  packed.pack(Piece { at: Spot(800, 0), filling: :shell(Shell(), :short) })
  packed.pack(Piece { at: Spot(-800, 0), filling: :shell(Shell(), :long) })
  for x in [200, 400] {
    packed.divide(Divider { from: Spot(x, -50), to: Spot(x, 50) })
  }

  freed = Lit(packed, 100, 0).open(100) else panic("the shell is due")
  times = freed.map(thing => match thing {
    :pellet(_, _, catches_at) => catches_at
    :shell(_, inner) => inner.opens_at
  })

  expect times == [100, 120, 140, 140 + 36, 100 + 100]
}
