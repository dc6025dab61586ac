// When things open and catch fire. Whatever `Lit.open` sets free is due later than its holder, and
// the claims of `Sky.step` say that the sky lights a nested shell in no other way.
import ./pellet { Pellet }
import ./shell { Fuse, Piece, Shell }
import ./spot { Spot }

// How many ticks the flame takes to burn through one divider.
pub const divider_ticks = 20

// A shell whose fuse is burning, and the run of the show that it was fired in. `outermost_at` is
// when the shell that left the mortar bursts, be that this one or one that held it.
pub type Lit { shell: Shell, pub readonly opens_at: Int, outermost_at: Int, pub readonly run: Int }

// A shell as it leaves its mortar.
pub fn Lit.new(shell: Shell, opens_at: Int, run: Int) -> Lit {
  Lit { shell, opens_at, outermost_at: opens_at, run }
}

pub fn Lit.load(self) -> Size { @shell.load }

// Something that a burst has set free, and where it was packed.
pub type Freed = pellet(at: Spot, pellet: Pellet, catches_at: Int) | shell(at: Spot, lit: Lit)

// Sets free all that the shell holds, or returns none if its fuse is still burning.
pub fn Lit.open(self, now: Int) -> List<Freed>? {
  claim (result is none) == (now < @opens_at)

  // Every piece comes out just as it was packed.
  claim if result is some(freed) {
    freed.size == @shell.pieces.size
      and every i in 0..freed.size { is_unchanged(freed[i], @shell.pieces[i]) }
  }

  // A nested shell isn't due until later than now, and so later than its holder.
  claim if result is some(freed) {
    every thing in freed {
      if thing is :shell(_, inner) { inner.opens_at > now >= @opens_at }
    }
  }

  // It belongs to the same run and the same outermost shell as its holder.
  claim if result is some(freed) {
    every thing in freed {
      if thing is :shell(_, inner) { inner.run == @run and inner.outermost_at == @outermost_at }
    }
  }

  // The flame reaches each piece after burning through the dividers in its way, and only a shell on
  // `together` doesn't wait for it.
  claim if result is some(freed) {
    every i in 0..freed.size { is_timed(freed[i], @shell.pieces[i], @state(), now) }
  }

  if now < @opens_at { return none }
  @shell.pieces.map(piece => @free(piece, now))
}

fn Lit.free(self, piece: Piece, now: Int) -> Freed {
  catches_at = now + divider_ticks * @shell.dividers_before(piece.at)
  match piece.filling {
    :pellet(recipe) => :pellet(piece.at, Pellet(recipe), catches_at)
    :shell(inner, fuse) => {
      // If its holder has kept it past the time for `together`, it opens as soon as it can.
      opens_at = if fuse == :together {
        max(@outermost_at + fuse.ticks, now + 1)
      } else {
        catches_at + fuse.ticks
      }

      :shell(piece.at, Lit { shell: inner, opens_at, outermost_at: @outermost_at, run: @run })
    }
  }
}

// The rest is for proofs.

pub spec data LitState { shell: Shell, opens_at: Int, outermost_at: Int, run: Int }

pub spec fn Lit.state(self) -> LitState {
  LitState { shell: @shell, opens_at: @opens_at, outermost_at: @outermost_at, run: @run }
}

// When the flame gets to a piece, if the shell opens `now`.
pub spec fn LitState.flame_tick(self, piece: Piece, now: Int) -> Int {
  now + 20 * @shell.dividers_before(piece.at)
}

// When a piece that's a shell is due, if its holder opens `now`.
pub spec fn LitState.due_tick(self, piece: Piece, fuse: Fuse, now: Int) -> Int {
  match fuse {
    :short => @flame_tick(piece, now) + 36
    :medium => @flame_tick(piece, now) + 66
    :long => @flame_tick(piece, now) + 100
    :together => if now - @outermost_at < 90 { @outermost_at + 90 } else { now + 1 }
  }
}

spec fn is_timed(thing: Freed, piece: Piece, holder: LitState, now: Int) -> Bool {
  match thing {
    :pellet(_, _, catches_at) => catches_at == holder.flame_tick(piece, now)
    :shell(_, lit) =>
      piece.filling is :shell(_, fuse) and lit.opens_at == holder.due_tick(piece, fuse, now)
  }
}

spec fn is_unchanged(thing: Freed, piece: Piece) -> Bool {
  match thing {
    :pellet(at, pellet, _) =>
      at == piece.at and pellet.shed == 0 and piece.filling == :pellet(pellet.recipe)
    :shell(at, lit) => at == piece.at and piece.filling is :shell(inner, _) and lit.shell == inner
  }
}
