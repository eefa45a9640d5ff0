// Logs that a test types by hand.

// These are all at one elevation. From S1, M1 is 20 m north, M2 15 m east and M3 10 m south.
pub const level_site: List<Text> = [
  "S1,,,,,500,300,1012.4",
  "M1,,,,,500,320,1012.4",
  "M2,,,,,515,300,1012.4",
  "M3,,,,,500,290,1012.4",
]

// The same, but M3 is only 1 m south of S1.
pub const near_site: List<Text> = level_site[..3] + ["M3,,,,,500,299,1012.4"]

pub const mound_site: List<Text> = [
  "S1,,,,,500,300,1012.4",
  "S2,,,,,512.25,291.8,1011.62",
  "M1,,,,,503.15,318.42,1013.105",
  "M2,,,,,517.6,302.35,1011.94",
  "M3,,,,,484,290,1012.9",
]

// The rows that open a setup on the level site. The next one is on line 8.
pub const setup_on_s1 = "setup,S1,1.5,,,,,,\nbacksight,M1,1.5,0,90,20,,,"

// The header and a row for each marker, and then `rows`. On the level site, those start on line 6.
pub fn site_log(rows: Str, markers: [Text] = level_site, extra_column: Str? = none) -> Text {
  (name, blank) = if extra_column is some(extra) { (",{extra}", ",") } else { ("", "") }
  "kind,id,height,horizontal,zenith,distance,east,north,elevation{name}\n"
    + markers.map(marker => "marker,{marker}{blank}\n").join("")
    + "{rows}\n"
}
