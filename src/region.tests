fn west_and_width(text: Str) -> Text? {
  region = try Region.read(text)
  "{angles.longitude_text(region.west)} + {angles.text(region.width)}"
}

test west_and_width {
  "60,-10,35,30.5"   => "10W + 40.5"
  "-10,160,-50,-170" => "160E + 30"
  "-10,160,-50,190"  => "160E + 30"
  "0,20,0,20"        => "20E + 0"
  "90,-180,-90,180"  => "180E + 360"
  "90,180,-90,-180"  => "180E + 360"
  "90,0,-90,360"     => "0E + 360"
  "90,-180,-90,360"  => none
  "35,-10,60,30"     => none
  "91,0,0,10"        => none
  "10,400,0,410"     => none
  "10,0,0"           => none
  "10,0,0,east"      => none
}

test "a region reads back from its text" (region: Region) {
  expect Region.read("{region}") == region
}
