import icons { Icon }
import ./selection
import ./views/diagram { Diagram }
import ./views/failures { Failures }
import ./views/flood { FloodControl }
import ./views/inspector { Inspector }
import ./views/prompt { Prompt }
import ./views/resting { RestingPlaces }

view Page() {
  <div class="page">
    <header class="masthead">
      <hgroup>
        <h1><Icon name={icons.waves}/>"Follow the Flood Loss"</h1>
        <p>"Insurers pass a flood's cost on to other insurers. See where it finally rests."</p>
      </hgroup>
      <FloodControl/>
    </header>
    <main>
      <section class="panel">
        <h2>"How the loss flows"</h2>
        <Prompt/>
        <Diagram/>
        <Failures/>
      </section>
      <aside class="panel">
        if selection.company is some(company) {
          <Inspector company={company}/>
        } else {
          <RestingPlaces/>
        }
      </aside>
    </main>
  </div>
}
