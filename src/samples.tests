// Short ways for tests to write detections.
import ./detections { Detection, Limits }

// A fish swims up to 1 m/s, which is 1 km in 1,000 s, and 100 s of silence ends a visit.
pub const limits = Limits { top_speed: 1000, visit_gap: 100_000 }

// Each station is numbered by its kilometer, and has one receiver with a perfect clock.
pub fn heard(km: Int, second: Int, range: Int = 0) -> Detection {
  time = second * 1000
  Detection {
    time,
    place: km * 1000,
    station: km,
    receiver: km,
    shown: time,
    is_estimate: false,
    range,
  }
}

pub fn track_of(pairs: [(Int, Int)]) -> List<Detection> {
  pairs.map(((km, second)) => heard(km, second))
}
