// A small chart for each company, of what it would keep from any flood on the slider.
import ../drawing/layout { pair }
import ../model
import ../rules/money
import ../rules/sweep { Curve, Sample, sweep }
import ./company_link { CompanyLink }

const width = 200.0
const height = 70.0

// These are apart from the flood, so that dragging the slider doesn't repeat the sweep.
live largest = model.scenario.scale
live failed = model.scenario.failed
live curves = sweep(model.market, @largest, @failed)

pub view Growth() {
  <h2>"As the flood grows"</h2>
  <p class="muted axes">
    "What each would keep from floods of $0 to {money.rounded(@largest)}. "
    "Each chart has its own height, which is written above it."
  </p>
  <div class="charts">
    for curve in @curves key curve.company.id { <Chart curve={curve}/> }
  </div>
  <ul class="legend">
    <li><span class="swatch kept"></span>"Kept"</li>
    <li><span class="swatch returned"></span>"Kept because a company failed"</li>
    <li><span class="dashes"></span>"Capital"</li>
    <li><span class="dot"></span>"This flood"</li>
  </ul>
}

view Chart(curve: Curve) {
  live company = curve.company
  live now = across(model.scenario.flood)
  live kept = model.outcome.kept(@company.id)

  // Odd cents can put this flood above all the sampled ones.
  live ceiling = max(ceiling_of(curve), @kept)

  <figure data-chart={@company.id}>
    <CompanyLink id={@company.id}/>
    <small class="ceiling muted">"{money.rounded(@ceiling)} tall"</small>
    <svg
      viewBox="0 0 {width} {height}"
      role="img"
      aria-label="{@company.name} keeps up to {money.rounded(curve.peak())}"
    >
      if curve.samples.any(it => it.fell_back > 0) {
        <polygon class="returned" points={area(curve, @ceiling, it => it.kept)}/>
      }
      <polygon class="kept" points={area(curve, @ceiling, it => it.kept - it.fell_back)}/>
      if @company.capital is some(capital) and capital <= @ceiling {
        <line class="level" x2={width} y1={up(capital, @ceiling)} y2={up(capital, @ceiling)}/>
      }
      <line class="now" x1={@now} x2={@now} y2={height}/>
      <circle cx={@now} cy={up(@kept, @ceiling)} r="3"/>
    </svg>
    <figcaption class.danger={curve.breaking_flood is not none}>{caption(curve)}</figcaption>
  </figure>
}

// A chart makes room for its company's capital, unless that would leave it less than half full.
fn ceiling_of(curve: Curve) -> Int {
  peak = curve.peak()
  if curve.company.capital is some(capital) and peak < capital <= 2 * peak { capital } else { peak }
}

fn caption(curve: Curve) -> Text {
  if model.has_failed(curve.company.id) { return "Failed, so it keeps nothing" }
  if curve.breaking_flood is some(flood) {
    return "Capital gone by a flood of {money.rounded(flood)}"
  }

  "Keeps up to {money.rounded(curve.peak())}"
}

fn across(flood: Int) -> F64 { width * F64(flood) / F64(@largest) }

fn up(cents: Int, ceiling: Int) -> F64 { height - height * F64(cents) / F64(max(ceiling, 1)) }

fn area(curve: Curve, ceiling: Int, amount: fn(Sample) -> Int) -> Text {
  top = curve.samples.map(it => pair(across(it.flood), up(amount(it), ceiling)))
  "{top.join(" ")} {pair(width, height)}"
}
