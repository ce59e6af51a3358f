// The calls that take thousands of steps. The page runs them as Wasm, which is about three times as
// fast, and they're together so that it loads one module.
import ./atlas { Atlas }
import ./color_all/knots { Knots }
import ./color_all/looks { RibbonKnots }
import ./creatures { Creature, Joints, Piece }
import ./edges { Edge }
import ./grid { Area }

export fn follow_afresh(joints: Joints, start: Piece, toward: Area) -> Creature {
  claim joints.is_traced(result, start, toward)

  var atlas = Atlas()
  joints.trace(start, toward, edit atlas)
}

export fn survey_ribbons(knots: Knots) -> RibbonKnots { looks.survey(knots) }

export fn is_ribbon(knots: Knots, start: Piece, edge: Edge) -> Bool {
  looks.is_ribbon(knots, start, edge)
}
