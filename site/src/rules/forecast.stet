// What a contract would do, for the form to say before it's saved.
import ./checked { Checked }
import ./contracts { Contract, promised }

// `loss` is all that would reach the buyer.
pub data Forecast { loss: Int, owed: Int }

// `trial` is the scenario as it would be with the contract.
pub fn forecast(trial: Checked, contract: Contract) -> Forecast {
  proved require trial.market.contracts.has(contract)
  claim never panics

  // It allows for the failures that are marked, and is owed even by a seller that has failed.
  claim result.loss == trial.outcome().received(contract.buyer)
  claim result.owed == promised(
    contract,
    result.loss,
    trial.market.contracts.filter(it => it.buyer == contract.buyer),
  )

  outcome = trial.outcome()
  payment = outcome.payments.first_where(it => it.contract == contract)
    else panic("every contract is claimed on")
  Forecast { loss: outcome.received(contract.buyer), owed: payment.owed }
}
