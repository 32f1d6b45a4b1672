// The colors of the land, which go from afternoon to sunset as the mail falls due.
import ./shapes { mix }

pub table Tint | afternoon: Int | evening: Int | sunset: Int {
  high_sky     | 0x5b9fc4       | 0x6f93b5     | 0x4b4a80
  middle_sky   | 0xa9d2d8       | 0xe3c9a6     | 0xd9797a
  low_sky      | 0xf6edc8       | 0xffd68a     | 0xffb45e
  sun          | 0xfffbe6       | 0xfff3c4     | 0xffe9a8
  cloud        | 0xfffdf3       | 0xffeccd     | 0xffbf9a
  mountains    | 0xa3b9c4       | 0xb7a2a8     | 0x96668a
  buttes       | 0xc2a583       | 0xc08f6c     | 0x8a5162
  hills        | 0x9aa86a       | 0xa0975a     | 0x70594c
  trees        | 0x5f7f4c       | 0x636d3c     | 0x45403a
  far_grass    | 0xd4cc7c       | 0xe2c06a     | 0xd39a58
  near_grass   | 0xa9b058       | 0xb9a34a     | 0x9a7c44
  blades       | 0x7f9140       | 0x8d7f33     | 0x6f5a33
  verge        | 0x55702f       | 0x5d6028     | 0x413b29
}

// `lateness` is 0 at the start, and 1 when the mail is due.
pub data Light { lateness: F64 }

pub fn Light.color(self, tint: Tint, opacity: F64 = 1.0) -> Text {
  "rgb({@channel(tint, 16)} {@channel(tint, 8)} {@channel(tint, 0)} / {opacity})"
}

fn Light.channel(self, tint: Tint, shift: Int) -> Int {
  (from, to, amount) = if @lateness < 0.5 {
    (tint.afternoon, tint.evening, @lateness * 2.0)
  } else {
    (tint.evening, tint.sunset, min(@lateness * 2.0 - 1.0, 1.0))
  }

  mix(F64((from >> shift) & 255), F64((to >> shift) & 255), amount).to_int_clamped(0, 255)
}
