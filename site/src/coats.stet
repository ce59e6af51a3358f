// The paint on the floor's creatures.
import ./drawing
import ./picture/paths
import ./rules/creatures { Piece }
import ./rules/paint { Coat, Paint }
import ./viewport

// Whether every creature is colored by its length, under any color that it's been given.
pub var colors_all = false

pub live by_length = if @colors_all {
  paint.by_length(drawing.drawn, drawing.joints, viewport.tiles, viewport.sheet)
} else {
  List<Coat>()
}

pub fn toggle_colors() { @colors_all = not @colors_all }

pub view Coats() {
  <defs>
    for pot in Paint.all { <PaintedMarks pot={pot}/> }
  </defs>
  for coat in @by_length key coat.paint { <PaintedPieces pot={coat.paint} pieces={coat.pieces}/> }
  for i, touch in drawing.current.touches key i {
    <TouchedCreature start={touch.piece} pot={touch.paint}/>
  }
}

// Each mark once more, in one color of paint.
view PaintedMarks(pot: Paint) {
  for i in 0..drawing.drawn.size {
    <marker id="paint-{Int(pot)}-{i}" markerUnits="userSpaceOnUse" overflow="visible">
      <use href="#marks-{i}" color={pot.color}/>
    </marker>
  }
}

// This is a view of its own so that a creature is traced again only when the marks change.
view TouchedCreature(start: Piece, pot: Paint) {
  live known = paint.around(drawing.joints, start)

  <PaintedPieces pot={pot} pieces={paint.showing(drawing.joints, start, @known, viewport.sheet)}/>
}

view PaintedPieces(pot: Paint, pieces: [Piece]) {
  <g class="coat {pot.name}">
    for piece in pieces key piece {
      <path
        d="M0 0h1"
        marker-start="url(#paint-{Int(pot)}-{piece.mark})"
        transform={paths.placement(piece.tile, viewport.origin)}
      />
    }
  </g>
}
