// The server always uses these defaults. Tests pass smaller quotas, so that they can reach them.
pub data Quotas {
  assets: Size = 1_000_000,
  links: Size = 2_000_000,

  // These include the handoffs that are on their way to the workstation.
  references_each: Size = 250_000,

  // Handoffs are counted by their sender, so that it can't use up much of a colleague's quota.
  handoffs_each: Size = 10_000,
}

// These are for a recovering workstation. A backup can be full of what has been cleared since, and
// nobody can clear that again until all that's in use has been declared beside it.
pub fn Quotas.doubled(self) -> Quotas {
  Quotas {
    assets: 2 * @assets,
    links: 2 * @links,
    references_each: 2 * @references_each,
    handoffs_each: 2 * @handoffs_each,
  }
}
