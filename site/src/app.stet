import ./drawing/arrangement { Arrangement }
import ./rules/samples

view Page() {
  <main><Arrangement plan={samples.hotel.plan}/></main>
}
