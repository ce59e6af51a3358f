// A design and a view of it, written as the end of an address.
import codec
import json { Json }
import ./camera { Camera }
import ./design { Design }

pub data Shared { design: Design, camera: Camera, colors_all: Bool = false }
Shared is Json

pub fn encode(shared: Shared) -> Text { codec.base64_url(json.encode(shared)) }

// It's none if the text has been cut short or changed, so that it isn't a design any more.
pub fn decode(text: Str) -> Shared? {
  bytes = try codec.from_base64_exact(text, codec.base64_url_safe)
  json.try_decode<Shared>(try bytes.utf8())
}
