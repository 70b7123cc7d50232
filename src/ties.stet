// What the kernel's tables say of the groups, besides which mounts are in them.

// An *outside* group has a peer that we can't see or change.
pub type Ties { pub readonly outside: Set<Text> = Set() }

// A snapshot in the program's own format has no ties.
pub fn Ties.empty() -> Ties { Ties {} }

pub fn Ties.of(take outside: Set<Text>) -> Ties { Ties { outside } }
