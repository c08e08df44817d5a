// The lines that tests speak of, each by the name that the player sees.
import ./map

fn line_named(name: Str) -> Size {
  map.lines.find_where(line => map.name_of(line) == name) else panic("there's no {name}")
}

pub const highfell_to_raven_pass = line_named("Highfell–Raven Pass")
pub const highfell_to_elk_ford = line_named("Highfell–Elk Ford")
pub const highfell_to_ostdal = line_named("Highfell–Ostdal")
pub const raven_pass_to_norwick = line_named("Raven Pass–Norwick")
pub const raven_pass_to_havnby = line_named("Raven Pass–Havnby")
pub const elk_ford_to_havnby = line_named("Elk Ford–Havnby")
pub const elk_ford_to_birkelund = line_named("Elk Ford–Birkelund")
pub const timberly_to_birkelund = line_named("Timberly–Birkelund")
pub const havnby_to_sundby = line_named("Havnby–Sundby")
pub const seal_point_to_sundby = line_named("Seal Point–Sundby")
pub const gannet_head_to_skarvik = line_named("Gannet Head–Skarvik")
pub const norwick_to_ensom = line_named("Norwick–Ensom")

pub const lines_from_the_dam = [highfell_to_raven_pass, highfell_to_elk_ford, highfell_to_ostdal]

// It's the number after the last permanent line's.
pub const first_bypass = 17
