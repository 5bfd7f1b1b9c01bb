// The words and numbers along the top of the window.
import ./probe { Reading }
import ./sky { Ledger }

type Degrees = Decimal(1)

pub view Readouts(reading: Reading?, ledger: Ledger?) {
  <header>
    <hgroup>
      <h1>"The Cloud That Stays"</h1>
      if reading is some(air) {
        <Probe reading={air}/>
      } else {
        <p>"It forms as the air rises, and evaporates as the air sinks."</p>
      }
    </hgroup>
    if ledger is some(water) { <Account ledger={water}/> }
  </header>
}

view Probe(reading: Reading) {
  <p class="story">{reading.story()}</p>

  cell = reading.cell
  degrees = Degrees.units(cell.temperature()).div(10, :half_up)

  <p class="figures">
    "{cell.height.with_commas()} m · {degrees} °C · "
    "vapor {cell.vapor.with_commas()} of {cell.capacity().with_commas()} mg/m³ · "
    <span>"cloud {cell.cloud.with_commas()} mg/m³"</span>
  </p>
}

// Each side is added up by itself, so that a person can see that the two agree.
view Account(ledger: Ledger) {
  <section class="account" aria-label="The account of the water">
    <p>"All the water so far, as each cell's mg/m³ added up"</p>
    <dl>
      <Entry label="Vapor" amount={ledger.vapor}/>
      <Entry label="+ Cloud" amount={ledger.cloud}/>
      <Entry label="+ Snow" amount={ledger.lying}/>
      <Entry label="+ Rain" amount={ledger.fallen}/>
      <Entry label="=" amount={ledger.vapor + ledger.cloud + ledger.lying + ledger.fallen}/>
    </dl>
    <dl>
      <Entry label="Blew in" amount={ledger.blown_in}/>
      <Entry label="− Blew out" amount={ledger.blown_out}/>
      <Entry label="=" amount={ledger.blown_in - ledger.blown_out}/>
    </dl>
  </section>
}

view Entry(label: Str, amount: Int) {
  <div><dt>{label}</dt><dd>{amount.with_commas()}</dd></div>
}
