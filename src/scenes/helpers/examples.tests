// Uploads and labs that the scenes of several subjects use.
import ./clients { Lab, new_lab }
import ./uploading { at, batch_of, calibration_of, misreading, record, run_of }

// The batch and the calibration in README.md, which together give "1" a probability of 0.5.
pub const example_counts: List<(Text, Int)> = [("0", 2_700), ("1", 2_300)]
pub const example_runs = misreading(200, 1_000)

// Bit 0 has rates of 2% and 10%, and bit 1 of 5% and 15%.
pub const usual_zeros = run_of("00", [("00", 9_310), ("01", 490), ("10", 190), ("11", 10)])
pub const usual_ones = run_of("11", [("00", 150), ("01", 850), ("10", 1_350), ("11", 7_650)])

// This is how that detector reads true chances of 0.4, 0.1, 0.2 and 0.3.
pub const mixed_counts: List<(Text, Int)> = [
  ("00", 4_106),
  ("01", 1_294),
  ("10", 2_194),
  ("11", 2_406),
]

pub fn calibrated_lab() -> Lab {
  lab = new_lab(2)
  for hour in [0, 2] {
    record(lab.fridge, calibration_of(at(hour), [usual_zeros, usual_ones]))
  }

  lab
}

// The mixed batch, between calibrations in which only bit 1 has drifted, by 0.05.
pub fn drifted_lab() -> Lab {
  lab = new_lab(2)
  record(lab.fridge, calibration_of(at(0), [usual_zeros, usual_ones]))
  record(lab.fridge, batch_of("a", at(1), mixed_counts))
  drifted = run_of("00", [("00", 8_820), ("01", 980), ("10", 180), ("11", 20)])
  record(lab.fridge, calibration_of(at(2), [drifted, usual_ones]))
  lab
}

// The calibrations around batches a, b, c and d differ by 0, 0.01, 0.02 and 0.03. In the first
// three, the true chances of a 1 are 0.5, 0.6 and 0.7.
pub fn creeping_lab() -> Lab {
  lab = new_lab(1)
  for step, misread in [200, 200, 300, 500, 800] {
    record(lab.fridge, calibration_of(at(4 * step), misreading(misread, 1_000)))
  }

  for step, (id, ones) in [("a", 4_600), ("b", 5_500), ("c", 6_420), ("d", 7_000)] {
    record(lab.fridge, batch_of(id, at(4 * step + 2), [("0", 10_000 - ones), ("1", ones)]))
  }

  lab
}
