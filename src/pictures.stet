// The pictures that `lay` saves.
import ./ppm
import ./preview
import ./ride
import ./street { Street }

pub type Picture = color | height | roughness | shine | puddle | preview

pub fn Picture.encode(self, street: Street) -> List<u8> {
  side = street.tile.pixels
  texels = street.texels.cells
  match self {
    :color => ppm.color(side, "color, sRGB", i => texels[i].color)
    :height => ppm.deep_gray(street.terrain.heights, ride.scale_comment(street.tile.mm))
    :roughness => ppm.gray(side, "roughness", i => texels[i].roughness)
    :shine => ppm.gray(side, "shine", i => 255 - texels[i].roughness)
    :puddle => ppm.deep_gray(street.terrain.depths, "water depth, micrometers")
    :preview => {
      lit = preview.render(street)
      ppm.color(side, "preview", i => lit[i])
    }
  }
}
