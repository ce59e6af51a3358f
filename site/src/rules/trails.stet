// Remembers the creatures that have been followed. One that never ends takes thousands of steps,
// and a design may have hundreds of them to color.
import ./creatures { Creature, Joints, Piece }
import ./grid { Area }
import ./wasm

// This is room for two trails of every touch on ribbons. A trail over a tangle has all of the view
// in it, and hundreds of those wouldn't fit in a browser's memory.
const usual_room = 3_000_000

// What's remembered is never out of date: it's just what following the creature again would find.
pub type Trails {
  room: Int,
  joints: Joints? = none,
  found: Map<(Piece, Area), Frozen<Creature>> = Map(),
}
  claim every asked, creature in @found {
    @joints is some(joints) and is_fresh(creature.value, joints, asked.0, asked.1)
  }

// `room` is the most pieces to remember. A trail that doesn't fit is followed again each time.
pub fn Trails.new(room: Int = usual_room) -> Trails { Trails { room } }

fn Trails.pieces_held(self) -> Int { @found.values().sum(creature => creature.pieces.size) }

// To a proof this is none where following would panic, so a claim can use it on any piece.
fn followed(joints: Joints, start: Piece, toward: Area) -> Creature? {
  wasm.follow_afresh(joints, start, toward)
}

pub spec fn is_fresh(creature: Creature, joints: Joints, start: Piece, toward: Area) -> Bool {
  followed(joints, start, toward) is some(fresh) and identical(creature, fresh)
}

pub fn Trails.follow(edit self, joints: Joints, start: Piece, toward: Area) -> Frozen<Creature> {
  claim is_fresh(result.value, joints, start, toward)
  claim joints.is_traced(result.value, start, toward)

  if @joints != joints { self = Trails { room: @room, joints } }
  if @found.get((start, toward)) is some(creature) { return creature }
  creature = Frozen.of(wasm.follow_afresh(joints, start, toward))
  if @pieces_held() + creature.pieces.size <= @room { @found[(start, toward)] = creature }
  creature
}

// Where a creature is followed from when there's no view to head for.
pub fn home_of(piece: Piece) -> Area { Area.around(piece.tile.anchor, 0) }

// Forgets the trails that begin at any other piece, or that head for any other view.
pub fn Trails.keep_only(edit self, starts: [Piece], view: Area) {
  @found.retain(
    ((start, toward), _) => starts.has(start) and (toward == view or toward == home_of(start))
  )
}
