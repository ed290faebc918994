// A small chart for each company, of what it would keep from any flood on the slider.
import ../drawing/layout { pair }
import ../model
import ../rules/money
import ../rules/sweep { Curve, Sample, sweep }
import ./company_link { CompanyLink }

const width = 200.0
const height = 70.0

// These are apart from the flood, so that dragging the slider doesn't repeat the sweep.
live largest = model.scenario.scale
live failed = model.scenario.failed
live curves = sweep(model.market, @largest, @failed)
live ceiling = max(@curves.map(it => it.peak()).max() else 0, 1)

pub view Growth() {
  <h2>"As the flood grows"</h2>
  <p class="muted axes">
    "What each would keep from floods of $0 to {money.rounded(@largest)}. "
    "Every chart is {money.rounded(@ceiling)} tall."
  </p>
  <div class="charts">
    for curve in @curves key curve.company.id { <Chart curve={curve}/> }
  </div>
  <ul class="legend">
    <li><span class="swatch kept"></span>"Kept"</li>
    <li><span class="swatch returned"></span>"Kept because a company failed"</li>
    <li><span class="dashes"></span>"Capital"</li>
    <li><span class="dot"></span>"This flood"</li>
  </ul>
}

view Chart(curve: Curve) {
  live company = curve.company
  live now = across(model.scenario.flood)

  <figure data-chart={@company.id}>
    <CompanyLink id={@company.id}/>
    <svg
      viewBox="0 0 {width} {height}"
      role="img"
      aria-label="{@company.name} keeps up to {money.rounded(curve.peak())}"
    >
      if curve.samples.any(it => it.fell_back > 0) {
        <polygon class="returned" points={area(curve, it => it.kept)}/>
      }
      <polygon class="kept" points={area(curve, it => it.kept - it.fell_back)}/>
      if @company.capital is some(capital) and capital <= @ceiling {
        <line class="level" x2={width} y1={up(capital)} y2={up(capital)}/>
      }
      <line class="now" x1={@now} x2={@now} y2={height}/>
      <circle cx={@now} cy={up(model.outcome.kept(@company.id))} r="3"/>
    </svg>
    <figcaption class.danger={curve.breaking_flood is not none}>{caption(curve)}</figcaption>
  </figure>
}

fn caption(curve: Curve) -> Text {
  if model.has_failed(curve.company.id) { return "Failed, so it keeps nothing" }
  if curve.breaking_flood is some(flood) {
    return "Capital gone by a flood of {money.rounded(flood)}"
  }

  "Keeps up to {money.rounded(curve.peak())}"
}

fn across(flood: Int) -> F64 { width * F64(flood) / F64(@largest) }

fn up(cents: Int) -> F64 { height - height * F64(cents) / F64(@ceiling) }

fn area(curve: Curve, amount: fn(Sample) -> Int) -> Text {
  top = curve.samples.map(it => pair(across(it.flood), up(amount(it))))
  "{top.join(" ")} {pair(width, height)}"
}
