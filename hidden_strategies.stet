// Computes near-balanced strategies for small two-player zero-sum games with secrets, by
// counterfactual regret minimization, and measures how much a perfect opponent could exploit them.

pub module
