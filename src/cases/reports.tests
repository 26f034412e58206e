// The reports of earlier shifts, for the tests that carry one over. Their stations, costs and
// values are those of the default `Plan`.
import /src/report { Dropped, Graded, Report, Unfinished }
import /src/runs { Run }

pub const charge_passed = Run { step: "charge", station: "charger", outcome: :passed, cents: 5 }
pub const wipe_passed = Run { step: "wipe", station: "wiper", outcome: :passed, cents: 150 }
pub const board_passed = Run { step: "board", station: "rig", outcome: :passed, cents: 250 }
pub const board_failed = Run { ..board_passed, outcome: :failed }

pub fn report_json(
  graded: [Graded] = [],
  unfinished: [Unfinished] = [],
  stations_out_of_service: [Text] = [],
) -> Text {
  Report { graded, unfinished, stations_out_of_service }.to_json()
}

pub fn waiting_for_wipe(serial: Str) -> Unfinished {
  Unfinished {
    serial,
    model: "pro",
    waiting_for: "wipe",
    reason: :out_of_time,
    possible_grades: ["A", "B", "salvage"],
    wiped: false,
    runs: [charge_passed],
  }
}

pub fn waiting_for_board(serial: Str) -> Unfinished {
  Unfinished {
    ..waiting_for_wipe(serial),
    waiting_for: "board",
    wiped: true,
    runs: [charge_passed, wipe_passed],
  }
}

pub fn waiting_for_cosmetic(serial: Str) -> Unfinished {
  Unfinished {
    ..waiting_for_board(serial),
    waiting_for: "cosmetic",
    possible_grades: ["A", "B"],
    runs: [charge_passed, wipe_passed, board_passed],
  }
}

// A sound tablet that's too cheap to repay the cosmetic test.
pub fn graded_kids_tablet(serial: Str) -> Graded {
  Graded {
    serial,
    model: "kids",
    grade: "B",
    outlet: :resale,
    value_cents: 2500,
    wiped: true,
    runs: [charge_passed, wipe_passed, board_passed],
    dropped: [Dropped { step: "cosmetic", reason: :cannot_repay_cost }],
  }
}
