// The pictures that `lay` saves.
import ./ppm
import ./preview
import ./scale { scale_comment }
import ./street { Street }

pub type Picture = color | height | roughness | shine | puddle | preview

// The pictures match, since pixel `i` of each shows pixel `i` of the street. This says nothing of
// the preview.
pub spec fn Picture.shows(self, street: Street, file: [u8]) -> Bool {
  side = street.tile.pixels
  every i, texel in street.texels.cells {
    match self {
      :color => ppm.has_color(file, side, i, texel.color)
      :height => ppm.stored(file, side, i) == street.terrain.heights.cells[i]
      :roughness => ppm.has_gray(file, side, i, texel.roughness)
      :shine => ppm.has_gray(file, side, i, 255 - texel.roughness)
      :puddle => ppm.stored(file, side, i) == street.terrain.depths.cells[i]
      :preview => true
    }
  }
}

pub fn Picture.encode(self, street: Street) -> List<u8> uses nothing {
  claim @shows(street, result)

  side = street.tile.pixels
  texels = street.texels.cells
  match self {
    :color => ppm.color(side, "color, sRGB", i => texels[i].color)
    :height => ppm.deep_gray(street.terrain.heights, scale_comment(street.tile.mm))
    :roughness => ppm.gray(side, "roughness", i => texels[i].roughness)
    :shine => ppm.gray(side, "shine", i => 255 - texels[i].roughness)
    :puddle => ppm.deep_gray(street.terrain.depths, "water depth, micrometers")
    :preview => {
      lit = preview.render(street)
      ppm.color(side, "preview", i => lit[i])
    }
  }
}
