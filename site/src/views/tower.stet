import ../drawing/tower { Block, Gap, Heights, gaps_in, measure, stack }
import ../editing
import ../model
import ../rules/contracts { Contract }
import ../rules/money { Cents }
import ../wording

// One step of a program, as a broker would draw it.
pub view Tower(contracts: [Contract], loss: Cents) {
  live blocks = stack(contracts)
  live uncovered = gaps_in(@blocks).map(describe)
  live heights = measure(@blocks, loss)

  <div class="tower">
    <div class="plot" style.height="{@heights.top}px">
      for amount, y in @heights.edges key amount {
        <span class="edge" style.bottom="{y}px">{money.rounded(amount)}</span>
      }
      for block in @blocks key block.contract.id { <Strips block={block} heights={@heights}/> }
      <div class="waterline" style.bottom="{@heights.loss}px">
        <span>"This loss " <b>{money.rounded(loss)}</b></span>
      </div>
    </div>
    <div class="across" aria-hidden="true">
      <span>"0%"</span><span>"50%"</span><span>"100%"</span>
    </div>
    <p class="uncovered muted">
      if @uncovered.is_empty() {
        "Nothing is uncovered."
      } else {
        "Uncovered: {@uncovered.join("; ")}."
      }
    </p>
  </div>
}

view Strips(block: Block, heights: Heights) {
  live contract = block.contract
  live seller = model.market.name(@contract.seller)
  live has_failed = model.has_failed(@contract.seller)
  live mark = if @has_failed { ", failed" } else { "" }
  live label = "{@seller}{@mark}: {wording.terms(@contract, model.market)}"
  live bottom = heights.edges[block.from]
  live top = block.to.map(it => heights.edges[it]) else heights.top

  for strip in block.strips key strip.left {
    <button
      class="plain block"
      class.failed={@has_failed}
      style.left="{F64(strip.left) / 100.0}%"
      style.width="{F64(strip.width) / 100.0}%"
      style.bottom="{@bottom}px"
      style.height="{@top - @bottom}px"
      aria-label={@label}
      data-tip={@label}
      on.click={editing.change_contract(@contract)}
    >
      <span>
        <b>{@seller}</b> " " <small>"{money.percent(@contract.terms.rate())}{@mark}"</small>
      </span>
    </button>
  }
}

fn describe(gap: Gap) -> Text {
  part = if gap.rate == money.whole { "all" } else { money.percent(gap.rate) }
  match (gap.from, gap.to) {
    (0, none) => "{part} of any loss"
    (0, some(to)) => "{part} below {money.brief(to)}"
    (from, none) => "{part} above {money.brief(from)}"
    (from, some(to)) => "{part} from {money.brief(from)} to {money.brief(to)}"
  }
}
