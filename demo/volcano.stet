// Made-up ground motion, for the demo, the benchmark and the tests. Each call gives one minute.
import math { tau }
import random

pub const sample_rate = 100
pub const minute_size = 60 * sample_rate

// The ocean's swell and a little hiss, on top of a digitizer's offset.
pub fn calm(seed: Int) -> List<i32> { recorded(seed, _ => 0.0) }

// Harmonic tremor, which is a steady tone and its overtones.
pub fn tremor(seed: Int) -> List<i32> {
  pitch = 1.4 + 0.8 * random.stream(seed, 1).float()
  recorded(seed, t => {
    var motion = 0.0
    for overtone in 1..=5 {
      n = F64(overtone)
      motion += 2400.0 / n * (tau * pitch * n * t + n * n).sin()
    }

    motion * (1.0 + 0.3 * (tau * t / 47.0).sin())
  })
}

// A sharp quake, whose first wave is followed by a stronger and slower one.
pub fn quake(seed: Int) -> List<i32> {
  var rng = random.stream(seed, 1)
  onset = 5.0 + 30.0 * rng.float()
  modes = List.filled_by(40, _ => (2.0 + 16.0 * rng.float(), tau * rng.float()))
  recorded(seed, t => {
    2000.0 * ringing(modes, t - onset, 1.2) + 6000.0 * ringing(modes, 0.6 * (t - onset - 2.0), 0.9)
  })
}

fn ringing(modes: [(F64, F64)], t: F64, decay: F64) -> F64 {
  if t < 0.0 { return 0.0 }
  (-decay * t).exp() * modes.sum(((pitch, phase)) => (tau * pitch * t + phase).sin())
}

fn recorded(seed: Int, motion: fn(F64) -> F64) -> List<i32> {
  var rng = random.stream(seed, 0)
  phase = tau * rng.float()
  List.filled_by(minute_size, i => {
    t = F64(i) / F64(sample_rate)
    swell = 60.0 * (tau * 0.17 * t + phase).sin() + 35.0 * (tau * 0.23 * t).sin()
    counts = 41_000.0 + swell + 4.0 * rng.normal() + motion(t)
    i32(counts.round().to_int() else panic("made-up motion is finite"))
  })
}

// How far a trace's motion stands above its errors, in decibels. It's infinite for an exact one.
pub fn fidelity(original: [i32], trace: [i32]) -> F64 {
  require original.size == trace.size

  mean = original.sum(sample => F64(sample)) / F64(original.size)
  var motion = 0.0, errors = 0.0
  for i, sample in original {
    motion += (F64(sample) - mean).powi(2)
    errors += (F64(sample) - F64(trace[i])).powi(2)
  }

  10.0 * (motion / errors).log10()
}
