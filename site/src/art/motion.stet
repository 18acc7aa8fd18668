// Curves for animation.
import math { pi }

// Rises steadily from 0 to 1 as `time` goes from `start` to `end`.
pub fn progress(time: F64, start: F64, end: F64) -> F64 {
  ((time - start) / (end - start)).clamp(0.0, 1.0)
}

// The same, but it starts and stops gently.
pub fn ease(time: F64, start: F64, end: F64) -> F64 {
  share = progress(time, start, end)
  share * share * (3.0 - 2.0 * share)
}

// Swells from 0 to 1 and falls back again.
pub fn pulse(time: F64, start: F64, end: F64) -> F64 { (pi * ease(time, start, end)).sin() }

pub fn blend(from: F64, to: F64, share: F64) -> F64 { from + (to - from) * share }

// A number from 0 to 1 that looks random, but is the same in every frame.
pub fn scatter(index: Int, salt: Int) -> F64 {
  wild = (F64(index) * 127.1 + F64(salt) * 311.7).sin() * 43758.5453
  wild - wild.floor()
}
