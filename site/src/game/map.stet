// The fjord's places and the lines between them. Distances are in kilometers, and y runs south.
import vectors { Vec2, vec2 }
import ../grid/line { Line }

pub const width = 140
pub const height = 100

// A place's position in this table is its site number in the grid.
pub table Place | title: Str    | x: Int | y: Int | districts: Size {
  highfell      | "Highfell"    | 110    | 17     | 0
  gannet_head   | "Gannet Head" | 16     | 18     | 0
  seal_point    | "Seal Point"  | 21     | 83     | 0
  timberly      | "Timberly"    | 124    | 85     | 0
  havnby        | "Havnby"      | 71     | 56     | 12
  skarvik       | "Skarvik"     | 24     | 48     | 6
  sundby        | "Sundby"      | 55     | 85     | 5
  birkelund     | "Birkelund"   | 92     | 81     | 5
  ostdal        | "Ostdal"      | 127    | 50     | 4
  norwick       | "Norwick"     | 46     | 12     | 4
  elk_ford      | "Elk Ford"    | 100    | 47     | 3
  raven_pass    | "Raven Pass"  | 77     | 21     | 2
  ensom         | "Ensom"       | 52     | 34     | 2
}

pub fn Place.site(self) -> Size { Int(self) }

pub fn Place.at(self) -> Vec2<F32> { vec2(F32(@x), F32(@y)) }

pub fn place_at(site: Size) -> Place { Place.all[site] }

// The dam comes first, so it takes up whatever slack the others leave. Fuel is priced in crowns for
// a megawatt-hour.
pub table Plant | title: Str | place: Place | capacity: u16 | usual_target: u16 | fuel_price: Int {
  dam           | "Dam"      | :highfell    | 480           | 0                 | 0
  wind          | "Wind"     | :gannet_head | 130           | 130               | 0
  gas           | "Gas"      | :seal_point  | 220           | 60                | 3
  wood          | "Wood"     | :timberly    | 140           | 40                | 2
}

// A trunk line conducts twice as easily as an ordinary one of the same length.
data Plan { from: Place, to: Place, rating: u16, is_trunk: Bool = false }

const plans: List<Plan> = [
  Plan { from: :highfell, to: :raven_pass, rating: 150, is_trunk: true },
  Plan { from: :highfell, to: :elk_ford, rating: 185, is_trunk: true },
  Plan { from: :highfell, to: :ostdal, rating: 70 },
  Plan { from: :raven_pass, to: :norwick, rating: 65 },
  Plan { from: :raven_pass, to: :havnby, rating: 70 },
  Plan { from: :elk_ford, to: :havnby, rating: 110, is_trunk: true },
  Plan { from: :elk_ford, to: :birkelund, rating: 45 },
  Plan { from: :ostdal, to: :timberly, rating: 40 },
  Plan { from: :timberly, to: :birkelund, rating: 70 },
  Plan { from: :birkelund, to: :sundby, rating: 35 },
  Plan { from: :havnby, to: :sundby, rating: 30 },
  Plan { from: :seal_point, to: :sundby, rating: 65 },
  Plan { from: :seal_point, to: :skarvik, rating: 60 },
  Plan { from: :skarvik, to: :havnby, rating: 40 },
  Plan { from: :gannet_head, to: :skarvik, rating: 80 },
  Plan { from: :gannet_head, to: :norwick, rating: 75 },
  Plan { from: :norwick, to: :ensom, rating: 40 },
]

// The permanent lines, in good repair. In a grid, any bypasses come after them.
pub const lines: List<Line> = plans.map(line_for)

pub const bypass_rating = 100

pub fn bypass(from: Place, to: Place) -> Line { line_for(Plan { from, to, rating: bypass_rating }) }

pub fn is_bypass(id: Int) -> Bool { id >= lines.size }

fn line_for(plan: Plan) -> Line {
  conductance = (if plan.is_trunk { 6000 } else { 3000 }) / distance(plan.from, plan.to)
  Line { from: plan.from.site(), to: plan.to.site(), conductance, rating: plan.rating }
}

pub fn distance(a: Place, b: Place) -> Size {
  F64((a.x - b.x).pow(2) + (a.y - b.y).pow(2)).sqrt().round().to_int_clamped()
}

pub fn name_of(line: Line) -> Text { name_between(place_at(line.from), place_at(line.to)) }

pub fn name_between(from: Place, to: Place) -> Text { "{from.title}–{to.title}" }
