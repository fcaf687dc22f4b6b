# hidden_strategies

A Stet package that computes near-balanced strategies for small two-player games with secrets, and
measures how much a perfect opponent could exploit them.
