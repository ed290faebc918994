// The rules that the figures follow, for someone who's new to reinsurance.
pub view Guide() {
  <h2>"How it works"</h2>
  <p>
    "The flood falls first on the policyholders. Each contract moves part of a loss from whoever "
    "bought it to whoever sold it, and the seller may have bought cover too."
  </p>
  <p>
    <b>"A slice"</b>
    " from $40M to $220M pays nothing on a loss of $30M, $60M on $100M, and never more than $180M."
  </p>
  <p>
    <b>"A percentage"</b>
    " applies to what the buyer's slices leave. It rounds down, and the buyer keeps the odd cent."
  </p>
  <p>
    <b>"A failed company"</b>
    " pays nothing and claims nothing, so its buyers keep what it owed. Running out of capital is "
    "only a warning: you decide who fails."
  </p>
}
