// The two chains of long lists that README.md gives up to 20 seconds.

import ../test/branches { check_chain }

fn main() {
  check_chain(:bare_leaf, 100, 2, :no, limit: 40s)
  check_chain(:bare_leaf, 100, 10, :yes, limit: 40s)
}
