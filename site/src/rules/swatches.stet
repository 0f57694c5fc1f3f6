// The colors that are offered for painting.
import colors { Color }

pub data Swatch { name: Text, color: Color }

pub const glaze_colors: List<Swatch> = [
  Swatch { name: "White", color: colors.rgb(0xf3, 0xf0, 0xe8) },
  Swatch { name: "Oatmeal", color: colors.rgb(0xdd, 0xcf, 0xb2) },
  Swatch { name: "Straw", color: colors.rgb(0xdd, 0xc0, 0x6a) },
  Swatch { name: "Honey", color: colors.rgb(0xcd, 0x90, 0x40) },
  Swatch { name: "Rust", color: colors.rgb(0xa2, 0x53, 0x2d) },
  Swatch { name: "Oxblood", color: colors.rgb(0x7c, 0x25, 0x2b) },
  Swatch { name: "Tenmoku", color: colors.rgb(0x38, 0x28, 0x20) },
  Swatch { name: "Ash gray", color: colors.rgb(0x9d, 0x9c, 0x97) },
  Swatch { name: "Celadon", color: colors.rgb(0xb0, 0xcc, 0xb6) },
  Swatch { name: "Olive", color: colors.rgb(0x74, 0x7c, 0x48) },
  Swatch { name: "Teal", color: colors.rgb(0x24, 0x7b, 0x7e) },
  Swatch { name: "Chun blue", color: colors.rgb(0x92, 0xb3, 0xcd) },
  Swatch { name: "Cobalt", color: colors.rgb(0x2b, 0x43, 0x85) },
  Swatch { name: "Plum", color: colors.rgb(0x80, 0x56, 0x76) },
]

// In later rounds most tiles are close to the plate, and are easiest to describe by how they differ
// from it.
pub fn shades_of(plate: Color) -> List<Swatch> {
  (lightness, red, yellow) = plate.to_oklab()
  shades = [
    Swatch { name: "Same as the plate", color: plate },
    Swatch { name: "A little lighter", color: colors.oklab(lightness + 0.04, red, yellow) },
    Swatch { name: "A little darker", color: colors.oklab(lightness - 0.04, red, yellow) },
    Swatch { name: "A little redder", color: colors.oklab(lightness, red + 0.03, yellow) },
    Swatch { name: "A little yellower", color: colors.oklab(lightness, red, yellow + 0.03) },
    Swatch { name: "A little greener", color: colors.oklab(lightness, red - 0.03, yellow) },
    Swatch { name: "A little bluer", color: colors.oklab(lightness, red, yellow - 0.03) },
  ]

  // Near black and white, a screen can't show some of these differences.
  shades.filter(shade => shades.first_where(it => it.color == shade.color) == shade)
}
