// Laws about several calls, each as a function that makes them. This file is only here for its
// proofs, and the package's users can't import it.
import ./codec/lifting

// A merge undoes a split, whatever numbers the band has, and whatever was in the buffers.
pub fn split_then_merge(band: [Int], edit low: [Int], edit high: [Int], edit merged: [Int]) {
  require band.size >= 2, merged.size == band.size
  require low.size == lifting.low_size(band.size), high.size == band.size / 2
  claim merged == band

  lifting.split(band, edit low, edit high)
  lifting.merge(edit low, edit high, edit merged)
}
