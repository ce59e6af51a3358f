// Saving the view as a picture.
import widgets/toasts
import ./bitmap
import ./coats
import ./drawing
import ./picture/snapshot { Snapshot }
import ./viewport

const file_name = "lizards"

fn what_shows() -> Snapshot {
  Snapshot {
    area: viewport.eye.in_view(viewport.frame),
    width: viewport.frame.width.to_int_clamped(low: 1),
    height: viewport.frame.height.to_int_clamped(low: 1),
    tiles: viewport.tiles,
    drawn: drawing.drawn,
    painted: coats.painted,
  }
}

pub fn save_svg() {
  Files.download(Files.from_bytes("{file_name}.svg", "image/svg+xml", what_shows().svg()))
}

pub action save_png() {
  skip if running

  bytes = await bitmap.png(what_shows()) catch _ {
    toasts.show("This browser couldn't make the picture. Try saving it as SVG.", kind: :error)
    return
  }

  Files.download(Files.from_bytes("{file_name}.png", "image/png", bytes))
}
