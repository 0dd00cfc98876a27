// The colors of each hour of the day.
import ../paint/color { Color, hex }
import ../rules/tide

// `lamp` is the color that falls on things, and `darkness` runs from 0 by day to 1 at night.
pub data Light { hour: F64, zenith: Color, haze: Color, lamp: Color, darkness: F64 }

fn key(hour: F64, zenith: u32, haze: u32, lamp: u32, darkness: F64) -> Light {
  Light { hour, zenith: hex(zenith), haze: hex(haze), lamp: hex(lamp), darkness }
}

// The nights are short and moonlit, since the boatman works through them.
const keys: List<Light> = [
  key(0.0, 0x0c1633, 0x35466e, 0x6273a8, 1.0),
  key(3.5, 0x0c1633, 0x35466e, 0x6273a8, 1.0),
  key(4.7, 0x3d4a80, 0xd99590, 0xa895ad, 0.5),
  key(5.8, 0x7097bd, 0xfcc78f, 0xf5d2ae, 0.0),
  key(7.5, 0x6ba5c9, 0xf9e3b8, 0xfff0d4, 0.0),
  key(11.0, 0x5c9fcf, 0xe4ebdd, 0xffffff, 0.0),
  key(16.0, 0x5f9cc8, 0xefe7cb, 0xfffaec, 0.0),
  key(18.2, 0x6d8db6, 0xfcc984, 0xffd9a6, 0.0),
  key(19.4, 0x4a4f8a, 0xf08f62, 0xcf9a90, 0.35),
  key(20.8, 0x0c1633, 0x35466e, 0x6273a8, 1.0),
  key(24.0, 0x0c1633, 0x35466e, 0x6273a8, 1.0),
]

pub fn Light.at(minute: tide.Minute) -> Light {
  hour = F64(minute % tide.minutes_a_day) / 60.0
  next = keys.partition_point(light => light.hour <= hour)
  (from, to) = (keys[next - 1], keys[next])
  share = (hour - from.hour) / (to.hour - from.hour)
  Light {
    hour,
    zenith: from.zenith.mix(to.zenith, share),
    haze: from.haze.mix(to.haze, share),
    lamp: from.lamp.mix(to.lamp, share),
    darkness: from.darkness + (to.darkness - from.darkness) * share,
  }
}

// How a color looks in this light, from `distance` away.
pub fn Light.on(self, code: u32, distance: F64) -> Color {
  hex(code).lit_by(@lamp).mix(@haze, 1.0 - (-distance / 52.0).exp())
}
