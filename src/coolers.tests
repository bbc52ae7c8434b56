// The two scenes that many tests start from, and the ids of what they hold.
import server/scenarios { TestClient }
import ./crew { created, hire, new_part, new_position, new_telescope, put_in, swap_parts }

// Each kind of record has its own ids, so several of these are the same number.
pub const antu = 1
pub const antu_cooler = 1
pub const pump_a = 1
pub const installation_of_a = 1
pub const calibration_of_a = 1

pub const kueyen = 2
pub const kueyen_cooler = 2
pub const pump_b = 2
pub const installation_of_b = 2

// Returns Antu's cooler, the pump that has just been installed there, and a spare. That leaves two
// jobs open: a leak test, and then one to calibrate.
pub fn set_up_cooler() -> (Int, Int, Int) {
  cooler = new_cooler("Antu", ["Leak test"])
  (a, b) = (new_part("P-200", "A"), new_part("P-200", "B"))
  _ = created(swap_parts([put_in(cooler, a)]))
  (cooler, a, b)
}

// Leaves Antu ready with pump A, and Kueyen with pump B. Returns a technician, whose account is
// number 2.
pub fn set_up_two_coolers(checks: [Str] = ["Leak test"]) -> TestClient {
  for (telescope, serial) in [("Antu", "H-17"), ("Kueyen", "B")] {
    crew.commission(swap_parts([put_in(new_cooler(telescope, checks), new_part("P-200", serial))]))
  }

  hire("tomas", "technician")
}

fn new_cooler(telescope: Str, checks: [Str]) -> Int {
  new_position(new_telescope(telescope), "Cooler", "P-200", checks, needs_calibration: true)
}
