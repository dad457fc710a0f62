// The server always uses these defaults. Tests pass smaller quotas, so that they can reach them.
pub data Quotas {
  assets: Size = 1_000_000,
  links: Size = 2_000_000,

  // These include the handoffs that are on their way to the workstation.
  references_each: Size = 250_000,

  // Handoffs are counted by their sender, so that it can't use up much of a colleague's quota.
  handoffs_each: Size = 10_000,
}
