// The part that each device plays in a path to the core.

// A device that isn't named here is an ordinary switch.
pub data Roles {
  core: List<Text>,
  // A path may end at a host, but never passes through one.
  hosts: Set<Text> = Set(),
}
