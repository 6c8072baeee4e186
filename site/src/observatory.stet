// Well-known sites, which save looking up a latitude and a longitude.
import ./sky { Latitude, Longitude, Site }

pub table Observatory | label: Str                 | latitude: Latitude | longitude: Longitude {
  calar_alto          | "Calar Alto, Spain"        | 37.22              | -2.55
  cerro_pachon        | "Cerro Pachón, Chile"      | -30.24             | -70.74
  hanle               | "Hanle, India"             | 32.78              | 78.96
  kitt_peak           | "Kitt Peak, Arizona"       | 31.96              | -111.60
  la_palma            | "La Palma, Canary Islands" | 28.76              | -17.89
  maunakea            | "Maunakea, Hawaii"         | 19.82              | -155.47
  paranal             | "Paranal, Chile"           | -24.63             | -70.40
  siding_spring       | "Siding Spring, Australia" | -31.27             | 149.06
  sutherland          | "Sutherland, South Africa" | -32.38             | 20.81
}

pub fn Observatory.site(self) -> Site { Site { latitude: @latitude, longitude: @longitude } }

pub fn Observatory.at(site: Site) -> Observatory? {
  Observatory.all.first_where(observatory => observatory.site() == site)
}
