// The rules that the figures follow, for someone who's new to reinsurance.
pub view Guide() {
  <h2>"How it works"</h2>
  <p>
    "The flood falls first on the policyholders. Each contract moves part of a loss from whoever "
    "bought it to whoever sold it, and the seller may have bought cover too."
  </p>
  <p>
    <b>"A slice"</b>
    " from $40M to $220M pays nothing on a loss of $30M, $60M on $100M, and never more than $180M. "
    "Sellers can share one, and a share of 50% pays half of each of those."
  </p>
  <p>
    <b>"A percentage"</b>
    " pays part of every dollar, up to any limit. Both kinds round down to the cent."
  </p>
  <p>
    <b>"Steps"</b>
    " set the order. A buyer's lowest step sees all its loss, and each later one sees that less "
    "what the earlier ones owe, paid or not. Unless you say otherwise, slices are in step 1 and "
    "percentages in step 2. Within a step, the shares and percentages over any one dollar can't "
    "pass 100%."
  </p>
  <p>
    <b>"A failed company"</b>
    " pays nothing and claims nothing, so its buyers keep what it owed. Running out of capital is "
    "only a warning: you decide who fails."
  </p>
}
