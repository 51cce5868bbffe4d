// A fact about the library's `smoothstep`, for the proof that every height fits the height picture.
import shading { smoothstep }

// This holds even of a NaN or an infinity.
pub proof fn smoothstep_is_a_share(from: F32, to: F32, x: F32) {
  claim 0 <= smoothstep(from, to, x) <= 1.0001
}
