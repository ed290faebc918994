// The cover that one company has bought, step by step.
import ./contracts { Contract, Cover, Step, due_in, going_into, last_step, step_of }
import ./money { Cents }

// A step that's in use. `loss` goes into it, and it leaves `left`.
pub data Stage { key step: Step, contracts: List<Contract>, loss: Cents, owed: Cents, left: Cents }

// `loss` is all that reaches the buyer.
pub fn stages_of(cover: Cover, loss: Cents) -> List<Stage> {
  // Just the steps that are in use are listed, in order.
  claim every contract in cover.contracts { result.any(it => it.step == step_of(contract)) }
  claim every at in 1..result.size { result[at - 1].step < result[at].step }
  claim every stage in result {
    stage.contracts == cover.contracts.filter(it => step_of(it) == stage.step)
      and not stage.contracts.is_empty()
  }

  claim every stage in result {
    stage.loss == going_into(stage.step, loss, cover.contracts)
      and stage.owed == due_in(stage.step, stage.loss, cover.contracts)
      and stage.owed + stage.left == stage.loss
  }

  losses = cover.losses_by_step(loss)
  var stages = List<Stage>()
  for step in 1..=last_step {
    contracts = cover.contracts.filter(it => step_of(it) == step)
    if contracts.is_empty() { continue }
    (seen, left) = (losses[step - 1], losses[step])
    stages.push(Stage { step, contracts, loss: seen, owed: seen - left, left })
  }

  stages
}
