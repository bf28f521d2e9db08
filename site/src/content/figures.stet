// One Friday at a parcel depot. All of it is made up.
import fields

pub const days: List<Text> = ["Sat", "Sun", "Mon", "Tue", "Wed", "Thu", "Fri"]

pub type Unit = count | tenths_of_percent | seconds

pub fn Unit.write(self, amount: Int) -> Text {
  match self {
    :count => amount.with_commas()
    :tenths_of_percent => "{amount / 10}.{amount % 10}%"
    :seconds => "{amount / 60}m {(amount % 60).zero_pad(2)}s"
  }
}

// A value for each of `days`.
pub data Week { values: [Int; 7], unit: Unit = :count, more_is_better: Bool = true }

pub fn Week.today(self) -> Int { @values[6] }

pub fn Week.percent_change(self) -> F64 { F64(@today() - @values[5]) * 100.0 / F64(@values[5]) }

pub const orders = Week { values: [7420, 6180, 13950, 12310, 11270, 11890, 12840] }
pub const on_time = Week { values: [971, 978, 934, 948, 957, 952, 964], unit: :tenths_of_percent }
pub const backlog = Week { values: [140, 95, 410, 362, 248, 275, 318], more_is_better: false }

pub const pick_time = Week {
  values: [262, 255, 291, 276, 268, 259, 247],
  unit: :seconds,
  more_is_better: false,
}

pub const returns = Week { values: [88, 61, 204, 231, 187, 196, 173], more_is_better: false }
pub const staff = Week { values: [52, 44, 91, 88, 80, 82, 86] }

pub const first_hour = 6

pub const parcels_today: List<Int> = [
  380, 640, 910, 1180, 1260, 1120, 840, 1050, 1390, 1480, 1240, 860, 490,
]

pub const parcels_yesterday: List<Int> = [
  420, 590, 780, 990, 1140, 1190, 930, 880, 1130, 1250, 1160, 900, 530,
]

pub data Part { key name: Text, amount: Int }

pub fn Part.new(name: Str, amount: Int) -> Part { Part { name, amount } }

pub const carriers: List<Part> = [
  Part("Swiftpost", 5390), Part("Redline", 3470), Part("Tern Air", 2440), Part("Own vans", 1540),
]

pub const bays: List<Part> = [
  Part("Ambient", 2150), Part("Chilled", 820), Part("Bulky", 510), Part("Empty", 720),
]

pub const delays: List<Part> = [
  Part("Late trailer", 164), Part("Out of stock", 118), Part("Bad address", 87),
  Part("Sorter jam", 59), Part("Weather", 34),
]

// The trailers at each dock, in each two hours from `first_hour`.
pub const trailers: List<List<Int>> = [
  [2, 6, 7, 4, 9, 5],
  [1, 4, 8, 5, 8, 6],
  [3, 5, 4, 2, 7, 9],
  [0, 2, 5, 3, 6, 3],
]

pub type Tone = good | fair | bad
pub Tone is fields.Fields

pub data Entry { name: Text, state: Text, tone: Tone, figure: Text }
pub Entry is fields.Fields

pub fn Entry.new(name: Str, state: Str, tone: Tone, figure: Str) -> Entry {
  Entry { name, state, tone, figure }
}

pub data Report { headings: [Text; 3], entries: List<Entry> }

pub const incidents = Report {
  headings: ["Incident", "Level", "Age"],
  entries: [
    Entry("Sorter 2 belt jam", "High", :bad, "12m"),
    Entry("Chiller too warm", "High", :bad, "40m"),
    Entry("Dock 3 door stuck", "Mid", :fair, "2h"),
    Entry("Late Redline trailer", "Mid", :fair, "3h"),
    Entry("Label printer down", "Low", :good, "5h"),
    Entry("Aisle 14 lighting", "Low", :good, "1d"),
    Entry("Scanner batteries", "Low", :good, "2d"),
  ],
}

pub const depots = Report {
  headings: ["Depot", "Pace", "Sent"],
  entries: [
    Entry("Northgate", "Good", :good, "4,120"),
    Entry("Harbor Road", "Good", :good, "3,060"),
    Entry("Eastfield", "Slow", :fair, "2,480"),
    Entry("Millbrook", "Good", :good, "1,930"),
    Entry("Stonebridge", "Late", :bad, "1,250"),
  ],
}

pub const stock = Report {
  headings: ["Item", "Order", "Left"],
  entries: [
    Entry("Small cartons", "Now", :bad, "180"),
    Entry("Label rolls", "Now", :bad, "14"),
    Entry("Packing tape", "Soon", :fair, "96"),
    Entry("Ice packs", "Soon", :fair, "340"),
    Entry("Pallet wrap", "Sent", :good, "22"),
    Entry("Padded mailers", "Sent", :good, "610"),
  ],
}
