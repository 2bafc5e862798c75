// A garden's reeds as a piece of text that fits in a link. The seed tin and aims stay at home.
import bytes { Bytes }
import codec
import ./bed { Place }
import ./garden { Garden }
import ./reed { Reed }

data Postcard { reeds: List<(Place, Reed)> }
Postcard is Bytes

pub fn write(garden: Garden) -> Text {
  codec.base64_url(bytes.encode(Postcard { reeds: garden.reeds() }))
}

// Gives none for text that's damaged, or that describes a reed that couldn't have grown.
pub fn read(text: Str) -> Garden? {
  decoded = try codec.from_base64_exact(text, codec.base64_url_safe)
  postcard = try bytes.try_decode<Postcard>(decoded)
  Garden(postcard.reeds)
}
