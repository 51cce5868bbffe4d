// A cart's noise: a rumble from its wheels, and a clack for each knock of its cargo.
import math { tau }
import random
import ./cart { Pose, Run }
import ./wav

const samples_per_ms = 48

// One of the tones of something that's struck. Its height is in the samples' units.
data Tone { hertz: F64, decay_ms: F64, height: F64 }

// The cart's body.
const thud = ring(60, [
  Tone { hertz: 62, decay_ms: 26, height: 1700 },
  Tone { hertz: 109, decay_ms: 20, height: 1600 },
  Tone { hertz: 187, decay_ms: 14, height: 1300 },
  Tone { hertz: 331, decay_ms: 9, height: 900 },
])

// A wooden crate on boards.
const clack = ring(40, [
  Tone { hertz: 540, decay_ms: 10, height: 11_000 },
  Tone { hertz: 1130, decay_ms: 7, height: 15_000 },
  Tone { hertz: 1870, decay_ms: 5, height: 13_000 },
  Tone { hertz: 3260, decay_ms: 3, height: 9000 },
])

// It starts at 0 and fades to 0, so neither end clicks.
fn ring(ms: Int, tones: [Tone]) -> List<F32> {
  List.filled_by(ms * samples_per_ms, i => {
    time = F64(i) / F64(samples_per_ms)
    level = tones.sum(tone => {
      tone.height * (-time / tone.decay_ms).exp() * (tau * tone.hertz * time / 1000).sin()
    })

    F32(level * (1 - time / F64(ms)))
  })
}

pub fn to_wav(run: Run) -> List<u8> {
  claim result.size == 44 + 2 * 48 * run.end()

  wav.mono(record(run), 1000 * samples_per_ms)
}

fn record(run: Run) -> List<i16> {
  claim result.size == 48 * run.end()
  claim every sample in result { -32_000 <= sample <= 32_000 }

  // Thuds that push one way or the other at random make a rumble. All one way, they'd make a whine.
  var mix = List.filled(samples_per_ms * run.end(), F32(0)), rng = random.new(1)
  for ms in 1..=run.end() {
    rumble = loudness(shaking(run.poses[ms - 1], run.poses[ms]), 4000)
    strike(edit mix, ms - 1, thud, if rng.chance(0.5) { rumble } else { -rumble })
    strike(edit mix, ms, clack, loudness(run.cargo[ms].knock, 1000))
  }

  mix.map(limited)
}

// How many micrometers the four wheels rise or fall in all.
fn shaking(before: Pose, after: Pose) -> Int {
  [0, 1, 2, 3].sum(i => (after.wheels()[i] - before.wheels()[i]).abs())
}

// From 0 to 1. It always grows with the speed, but ever more slowly past `violent`.
fn loudness(speed: Int, violent: Int) -> F32 { (F32(speed) / F32(speed + violent)).sqrt() }

// Whatever rings past the end wraps to the start, as many times as it takes.
fn strike(edit mix: [F32], ms: Int, ringing: [F32], strength: F32) {
  if strength == 0 { return }

  var done = 0
  while done < ringing.size {
    at = (ms * samples_per_ms + done) % mix.size
    piece = ringing[done..].first_items(mix.size - at)
    for i, level in piece { mix[at + i] += strength * level }
    done += piece.size
  }
}

const loudest = 32_000

// Leaves a quiet level nearly as it is, and bends a loud one smoothly toward `loudest`.
fn limited(level: F32) -> i16 {
  claim -loudest <= result <= loudest

  whole = level.round().to_int() else panic("the mix is finite")
  i16(loudest * whole / (whole * whole + loudest * loudest).isqrt())
}
