// Links that open on a view of a design. The whole design is in the link, so there's no server.
import browser
import router
import widgets/toasts
import ./coats
import ./drawing
import ./replacing
import ./rules/link { Shared }
import ./viewport

const prefix = "floor="

pub action copy_link() {
  skip if running

  (address, _) = window.location.href.cut('#')
  code = link.encode(Shared {
    design: drawing.current,
    camera: viewport.eye,
    colors_all: coats.colors_all,
  })

  if await Clipboard.write("{address}#{prefix}{code}") {
    toasts.show("The link is copied. It opens on this view.", kind: :success)
  } else {
    toasts.show("This browser wouldn't copy the link.", kind: :error)
  }
}

live code_in_address = router.fragment().strip_prefix(prefix)?.text()

task open_link {
  restart on @code_in_address

  if link.decode(@code_in_address else return) is some(shared) {
    // A question that's still open would be declined by the change of address, and this one with
    // it.
    replacing.start_over.stop()
    if await replacing.replace_with(shared.design, "Open the floor in this link?", "Open it") {
      coats.set_colors_all(shared.colors_all)
      viewport.jump_to(shared.camera)
    }
  } else {
    toasts.show("That link is damaged, so it couldn't be opened.", kind: :error)
  }

  // Otherwise a reload would open the link again, over whatever has been drawn since.
  router.replace("#")
}
