// One Friday at a parcel depot. All of it is made up.

pub const days: List<Text> = ["Sat", "Sun", "Mon", "Tue", "Wed", "Thu", "Fri"]

pub type Unit = count | tenths_of_percent | seconds

pub fn Unit.write(self, amount: Int) -> Text {
  match self {
    :count => amount.with_commas()
    :tenths_of_percent => "{amount / 10}.{amount % 10}%"
    :seconds => "{amount / 60}m {(amount % 60).zero_pad(2)}s"
  }
}

// A value for each of `days`.
pub data Week { values: [Int; 7], unit: Unit = :count, more_is_better: Bool = true }

pub fn Week.today(self) -> Int { @values[6] }

pub fn Week.percent_change(self) -> F64 { F64(@today() - @values[5]) * 100.0 / F64(@values[5]) }

pub const orders = Week { values: [7420, 6180, 13950, 12310, 11270, 11890, 12840] }
pub const on_time = Week { values: [971, 978, 934, 948, 957, 952, 964], unit: :tenths_of_percent }
pub const backlog = Week { values: [140, 95, 410, 362, 248, 275, 318], more_is_better: false }

pub const pick_time = Week {
  values: [262, 255, 291, 276, 268, 259, 247],
  unit: :seconds,
  more_is_better: false,
}

pub const returns = Week { values: [88, 61, 204, 231, 187, 196, 173], more_is_better: false }
pub const staff = Week { values: [52, 44, 91, 88, 80, 82, 86] }

pub const first_hour = 6

pub const parcels_today: List<Int> = [
  380, 640, 910, 1180, 1260, 1120, 840, 1050, 1390, 1480, 1240, 860, 490,
]

pub const parcels_yesterday: List<Int> = [
  420, 590, 780, 990, 1140, 1190, 930, 880, 1130, 1250, 1160, 900, 530,
]
