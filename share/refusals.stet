// The words of a refusal that both the server and the page may have to give.

// For someone who said that they were done with a range that they no longer have.
pub const range_changed =
  "Your range has changed since you saw it, so nothing was saved. Please look again."
