# decisions
A Stet package that simplifies a tree of threshold and membership tests.
