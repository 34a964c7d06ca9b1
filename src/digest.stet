// What a slice keeps in place of its samples. Slices are cut and combined in the same way,
// whichever figures those are.
pub trait Digest: Plain + Equal {
  type Sample: Plain + Equal

  // Whether these are the figures that the raw samples give.
  spec is_exact_for(self, samples: [Self.Sample]) -> Bool

  of(samples: [Self.Sample]) -> Self uses nothing

  // Returns the figures of both stretches of time together.
  plus(self, other: Self) -> Self uses nothing
}
