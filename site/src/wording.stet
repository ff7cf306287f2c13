// Times, distances and lists of names, as the page writes them.
import ./walker { ticks_per_second }

pub fn seconds(ticks: Int) -> Text { "{(F64(ticks) / F64(ticks_per_second)).to_fixed(1)} s" }

expect seconds(0) == "0.0 s" and seconds(107) == "10.7 s"

pub fn meters(tenths: Int) -> Text { "{tenths / 10}.{tenths % 10} m" }

expect meters(3) == "0.3 m" and meters(30) == "3.0 m"

pub fn list(names: [Text]) -> Text {
  if names.size < 2 { return names.join("") }

  "{names[..names.size - 1].join(", ")} and {names[names.size - 1]}"
}

expect list(["Ada"]) == "Ada" and list(["Ada", "Cy"]) == "Ada and Cy"
expect list(["Ada", "Bo", "Cy"]) == "Ada, Bo and Cy"
