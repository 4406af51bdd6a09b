// The site, as it's been typed. It outlasts a new set.
import ./orbit/site { Angle, Site }

var latitude = ""
var longitude = ""
var lowest = "10"

pub live place = read_site(@latitude, @longitude)
pub live lowest_elevation = Angle.lowest_elevation.read(@lowest)

fn read_site(north: Str, east: Str) -> Site? {
  Site { latitude: try Angle.latitude.read(north), longitude: try Angle.longitude.read(east) }
}

pub fn typed(angle: Angle) -> Text {
  match angle {
    :latitude => @latitude
    :longitude => @longitude
    :lowest_elevation => @lowest
  }
}

pub fn enter(angle: Angle, text: Str) {
  match angle {
    :latitude => @latitude = text
    :longitude => @longitude = text
    :lowest_elevation => @lowest = text
  }
}

// A blank latitude or longitude is no mistake, since there's no site at first.
pub fn is_bad(angle: Angle) -> Bool {
  text = typed(angle)
  angle.read(text) is none and (angle == :lowest_elevation or not text.is_blank())
}
